// Where the fingers go for each note.
import ./notes { Note }

// The chanter's eight holes, from the top, each named for the finger that covers it. The sound
// escapes from the highest hole that's open, and `note` is the pitch that it then has.
pub table Hole  | finger: Str     | note: Note {
  thumb         | "top thumb"     | :high_a
  top_index     | "top index"     | :high_g
  top_middle    | "top middle"    | :f
  top_ring      | "top ring"      | :e
  bottom_index  | "bottom index"  | :d
  bottom_middle | "bottom middle" | :c
  bottom_ring   | "bottom ring"   | :b
  bottom_little | "bottom little" | :low_a
}

// A note, and the one that follows it if it's a grace note.
pub data Fingering { note: Note, leads_to: Note? = none }

// The chart from any piping tutor, in the order of Hole. An x is covered.
table chart(note: Note) -> Str {
  :low_g  => "xxxxxxxx"
  :low_a  => "xxxxxxxo"
  :b      => "xxxxxxoo"
  :c      => "xxxxxoox"
  :d      => "xxxxooox"
  :e      => "xxxoxxxo"
  :f      => "xxooxxxo"
  :high_g => "xoooxxxo"
  :high_a => "oooxxxxo"
}

// There's no time to finger a flick in full. The hands take the lower note that follows it, and
// lift just one finger.
pub fn Fingering.is_open(self, hole: Hole) -> Bool {
  // The fingers that are shown would really sound this note.
  claim if hole.note == @note { result }
  claim if hole.note.hertz > @note.hertz { not result }

  if @leads_to is some(next) and next.hertz < @note.hertz {
    return hole.note == @note or chart(next)[Int(hole)] == 'o'
  }

  chart(@note)[Int(hole)] == 'o'
}
