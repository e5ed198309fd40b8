// Draws notes as pipe music is written: melody notes with their stems down, and grace notes small,
// with their stems up and three flags.
import ./notes { Note }
import ./transcript { Entry }

const height = 120
const grace_width = 11
const melody_width = 34
const flags_top = 7

// Low G is on the second line from the bottom, and each note is half a space above the last.
fn y_of(note: Note) -> Int { 70 - 5 * Int(note) }

fn grace_x(index: Int) -> Int { 9 + index * grace_width }

pub view Written(entry: Entry, shows_ornament: Bool) {
  live graces: List<Note> = if shows_ornament { entry.ornament.graces } else { [] }
  live width = @graces.size * grace_width + melody_width

  <svg viewBox="0 0 {@width} {height}" width={@width} height={height} aria-hidden="true">
    <Lines width={@width}/>
    if not @graces.is_empty() { <Graces graces={@graces}/> }
    <Melody note={entry.press.note} x={@width - melody_width / 2}/>
  </svg>
}

view Lines(width: Int) {
  <path class="lines" d={[40, 50, 60, 70, 80].map(y => "M 0 {y} h {width}").join(" ")}/>
}

view Melody(note: Note, x: Int) {
  live y = y_of(note)

  <g class="melody">
    if note == :high_a { <path d="M {x - 10} {@y} h 20"/> }
    <ellipse cx={x} cy={@y} rx="6.4" ry="4.4" transform="rotate(-22 {x} {@y})"/>
    <path d="M {x - 6} {@y + 1} v 30"/>
    <text x={x} y={height - 4}>{note.letter}</text>
  </g>
}

view Graces(graces: [Note]) {
  <g class="graces">
    for i, note in graces key i {
      (x, y) = (grace_x(i), y_of(note))
      if note == :high_a { <path d="M {x - 6} {y} h 12"/> }
      <ellipse cx={x} cy={y} rx="3.5" ry="2.5" transform="rotate(-22 {x} {y})"/>
      <path d="M {x + 3} {y} V {flags_top}"/>
    }
    <path class="flags" d={flags(graces.size)}/>
  </g>
}

// One grace note has flags of its own, and several share three beams.
fn flags(count: Int) -> Text {
  flag = if count == 1 { "q 2 4 6 6" } else { "h {(count - 1) * grace_width}" }
  [0, 4, 8].map(drop => "M {grace_x(0) + 3} {flags_top + drop} {flag}").join(" ")
}

pub view Clef() {
  <svg viewBox="0 0 44 {height}" width="44" height={height} aria-hidden="true">
    <Lines width={44}/>
    <path
      class="clef"
      d="M 21 74 c -7 -2 -6 -13 2 -13 c 11 0 12 18 -2 18 c -14 0 -17 -16 -8 -25 c 6 -6 13 -10 13 -20 c 0 -4 -1 -7 -3 -8 c -5 3 -7 9 -6 16 l 7 46 c 1 8 -9 10 -11 4"
    />
  </svg>
}

// The staff that's still to be written on.
pub view Blank() {
  <svg class="blank" viewBox="0 0 1 {height}" preserveAspectRatio="none" aria-hidden="true">
    <Lines width={1}/>
  </svg>
}
