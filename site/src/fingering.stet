// Where the fingers go for each note.
import ./notes { Note }

// The chanter's eight holes, from the top, each named for the finger that covers it. The sound
// escapes from the highest hole that's open, and `note` is the pitch that it then has.
pub table Hole  | finger: Str     | note: Note {
  thumb         | "top thumb"     | :high_a
  top_index     | "top index"     | :high_g
  top_middle    | "top middle"    | :f
  top_ring      | "top ring"      | :e
  bottom_index  | "bottom index"  | :d
  bottom_middle | "bottom middle" | :c
  bottom_ring   | "bottom ring"   | :b
  bottom_little | "bottom little" | :low_a
}

// Going down the chanter goes down the scale, a note at a time.
claim every hole: Hole { Int(hole) + Int(hole.note) == 8 }

// A note, and the one that follows it if it's a grace note. A brushed grace note is played with the
// hands on high A, as the thumb brushes across its hole.
pub data Fingering { note: Note, leads_to: Note? = none, is_brushed: Bool = false }

// The chart from any piping tutor, in the order of Hole. An x is covered.
table chart(note: Note) -> Str {
  :low_g  => "xxxxxxxx"
  :low_a  => "xxxxxxxo"
  :b      => "xxxxxxoo"
  :c      => "xxxxxoox"
  :d      => "xxxxooox"
  :e      => "xxxoxxxo"
  :f      => "xxooxxxo"
  :high_g => "xoooxxxo"
  :high_a => "oooxxxxo"
}

// The same chart, as a teacher would explain it. Each note is played by one hand, which lifts its
// fingers from that note's hole downward.
spec fn is_lifted(note: Note, hole: Hole) -> Bool {
  is_top_note = note.hertz >= Note.e.hertz
  is_top_finger = hole.note.hertz >= Note.e.hertz

  // While the top hand plays, the bottom hand waits on low A.
  if is_top_note and not is_top_finger { return hole == :bottom_little }

  // A hand that would have almost nothing left on the chanter puts its last finger back down.
  if hole == :bottom_little and note is :c | :d { return false }
  if hole == :top_ring and note == :high_a { return false }
  hole.note.hertz <= note.hertz
}

// There's no time to finger a flick in full. The hands take the lower note that follows it, and
// lift just one finger.
pub fn Fingering.is_open(self, hole: Hole) -> Bool {
  // The fingers that are shown would really sound this note.
  claim if hole.note == @note { result }
  claim if hole.note.hertz > @note.hertz { not result }

  // Every other finger is where a piper's would be, too.
  spec below = @leads_to else @note
  claim if @is_brushed {
    if hole.note.hertz < @note.hertz { result == is_lifted(:high_a, hole) }
  } else if below.hertz < @note.hertz {
    result == (is_lifted(below, hole) or hole.note == @note)
  } else {
    result == is_lifted(@note, hole)
  }

  if @is_brushed and hole.note.hertz < @note.hertz { return chart(:high_a)[Int(hole)] == 'o' }
  if @leads_to is some(next) and next.hertz < @note.hertz {
    return hole.note == @note or chart(next)[Int(hole)] == 'o'
  }

  chart(@note)[Int(hole)] == 'o'
}
