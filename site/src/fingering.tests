fn Fingering.open_holes(self) -> List<Hole> { Hole.all.filter(hole => @is_open(hole)) }

test "a melody note is fingered in full" {
  expect Fingering { note: :low_g }.open_holes() == []
  expect Fingering { note: :c }.open_holes() == [:bottom_middle, :bottom_ring]
  expect Fingering { note: :high_a }.open_holes()
    == [:thumb, :top_index, :top_middle, :bottom_little]
}

test "a flick lifts one finger from the note below, and a strike is fingered in full" {
  flick = Fingering { note: :high_g, leads_to: :c }
  expect flick.open_holes() == [:top_index, :bottom_middle, :bottom_ring]
  expect Fingering { note: :low_g, leads_to: :c }.open_holes() == []
}

test "the whole scale, by the fingers that are lifted" {
  expect Note.all.map(note => Fingering { note }.open_holes()) == [
    [],
    [:bottom_little],
    [:bottom_ring, :bottom_little],
    [:bottom_middle, :bottom_ring],
    [:bottom_index, :bottom_middle, :bottom_ring],
    [:top_ring, :bottom_little],
    [:top_middle, :top_ring, :bottom_little],
    [:top_index, :top_middle, :top_ring, :bottom_little],
    [:thumb, :top_index, :top_middle, :bottom_little],
  ]
}

test "each hole is called by its own finger" {
  hole = each(Hole.all)
  expect hole.finger.ends_with(hole.name.replace("_", " "))
}
