test "a light note is left alone unless it's a repeat" {
  expect between(:b, :c, :light) == made(:plain, [])
  expect between(:c, :c, :light) == made(:strike, [:low_g])
  expect between(:high_a, :high_a, :light) == made(:strike, [:high_g])
}

test "a firm note gets a flick from above, where there's room for one" {
  expect between(:low_a, :e, :firm) == made(:grace, [:high_g])
  expect between(:high_g, :e, :firm) == made(:thumb_grace, [:high_a])
  expect between(:high_a, :e, :firm) == made(:plain, [])
}

test "the same heavy note is ornamented to suit the one before it" {
  expect between(:low_a, :c, :heavy) == made(:doubling, [:high_g, :c, :d])
  expect between(:high_g, :c, :heavy) == made(:thumb_doubling, [:high_a, :c, :d])
  expect between(:high_a, :c, :heavy) == made(:half_doubling, [:c, :d])
  expect between(:c, :c, :heavy) == made(:grip, [:low_g, :d, :low_g])
}

test "low A and D have ornaments of their own" {
  expect between(:low_a, :low_a, :heavy) == made(:birl, [:low_g, :low_a, :low_g])
  expect between(:c, :low_a, :heavy) == made(:taorluath, [:low_g, :d, :low_g, :e])
  expect between(:b, :d, :heavy) == made(:throw, [:low_g, :d, :c])
  expect between(:low_g, :d, :heavy) == made(:throw, [:d, :c])
}

// A chart has a row for each note that's left, and a column for each that's reached, from low G up.
// Its cells are grace notes in ABC notation, which is how pipe music is typed.
fn chart(accent: Accent) -> List<List<Text>> {
  Note.all.map(previous => Note.all.map(next => {
    graces = between(previous, next, accent).graces
    if graces.is_empty() { "-" } else { graces.map(it => "{Char("GABcdefga"[Int(it)])}").join("") }
  }))
}

fn cells(text: Str) -> List<List<Text>> {
  text.lines().map(line => line.split(' ').list().filter(it => it != "").map(it => Text(it)))
}

test "every light change of note" {
  expect chart(:light) == cells("""
    d - - - - - - - -
    - e - - - - - - -
    - - G - - - - - -
    - - - G - - - - -
    - - - - G - - - -
    - - - - - A - - -
    - - - - - - e - -
    - - - - - - - f -
    - - - - - - - - g
    """)
}

test "every firm change of note" {
  expect chart(:firm) == cells("""
    g g g g g g g a -
    g g g g g g g a -
    g g g g g g g a -
    g g g g g g g a -
    g g g g g g g a -
    g g g g g g g a -
    g g g g g g g a -
    a a a a a a a a -
    - - - - - - - - g
    """)
}

test "every heavy change of note" {
  expect chart(:heavy) == cells("""
    gGd  gAGAG  gBd  gcd  dc   gef  gfg  gf   ag
    gGd  GAG    gBd  gcd  Gdc  gef  gfg  gf   ag
    gGd  GdGe   GdG  gcd  Gdc  gef  gfg  gf   ag
    gGd  GdGe   gBd  GdG  Gdc  gef  gfg  gf   ag
    gGd  GBGe   gBd  gcd  gde  gef  gfg  gf   ag
    gGd  gAGAG  gBd  gcd  Gdc  GdG  gfg  gf   ag
    gGd  gAGAG  gBd  gcd  Gdc  gef  gfg  gf   ag
    aGd  AGAG   aBd  acd  Gdc  aef  afg  agf  ag
    Gd   AGAG   Bd   cd   Gdc  ef   fg   gf   GdG
    """)
}

test "an ornament is called by its own name" {
  kind = each(Kind.all.filter(it => it != :top_doubling))
  expect kind.label.lower_ascii().starts_with(kind.name.replace("_", " "))
}
