fn Fingering.open_holes(self) -> List<Hole> { Hole.all.filter(hole => @is_open(hole)) }

test "a melody note is fingered in full" {
  expect Fingering { note: :low_g }.open_holes() == []
  expect Fingering { note: :c }.open_holes() == [:bottom_middle, :bottom_ring]
  expect Fingering { note: :high_a }.open_holes()
    == [:thumb, :top_index, :top_middle, :bottom_little]
}

test "a flick lifts one finger from the note below, and a strike is fingered in full" {
  flick = Fingering { note: :high_g, leads_to: :c }
  expect flick.open_holes() == [:top_index, :bottom_middle, :bottom_ring]
  expect Fingering { note: :low_g, leads_to: :c }.open_holes() == []
}
