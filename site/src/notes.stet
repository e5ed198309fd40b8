// The nine notes of a Highland bagpipe's chanter, from lowest to highest. There's no case for a
// rest, and none for a tenth note, so no other part of the page can ask for either.
import json { Json }

// The scale is in just intonation over a low A of 480 Hz, which is why each note locks with the
// drones, and why a small bend is so easy to hear.
pub table Note | label: Str | letter: Str | hertz: Int {
  low_g        | "Low G"    | "LG"        | 420
  low_a        | "Low A"    | "LA"        | 480
  b            | "B"        | "B"         | 540
  c            | "C"        | "C"         | 600
  d            | "D"        | "D"         | 640
  e            | "E"        | "E"         | 720
  f            | "F"        | "F"         | 800
  high_g       | "High G"   | "HG"        | 840
  high_a       | "High A"   | "HA"        | 960
}

claim Note.all.size == 9

claim every lower: Note {
  every higher: Note { (Int(lower) < Int(higher)) == (lower.hertz < higher.hertz) }
}

// Each pitch is its just ratio to low A: 7/8, 1, 9/8, 5/4, 4/3, 3/2, 5/3, 7/4 and 2.
claim Note.all.map(note => note.hertz)
  == [(7, 8), (1, 1), (9, 8), (5, 4), (4, 3), (3, 2), (5, 3), (7, 4), (2, 1)].map(
    it => 480 * it.0 / it.1
  )

// Pipers strike in on E, so that's where the fingers start.
pub const opening = Note.e

// A pipe can't play louder, so it stresses a note by ornamenting it more.
pub table Accent | label: Str {
  light          | "Light"
  firm           | "Firm"
  heavy          | "Heavy"
}

// One press of a melody key.
pub data Press { note: Note, accent: Accent }

Note is Json
Accent is Json
Press is Json

// Whether the ear could tell each of these notes from the one before it.
pub spec fn are_distinct(notes: [Note]) -> Bool {
  every i in 1..notes.size { notes[i - 1] != notes[i] }
}
