// The written record of a performance: each key that was pressed, and the ornament that led to it.
import json { Json }
import ./notes { Note, Press }
import ./ornaments { Ornament }

// `is_heard` is false for a note that was fingered while the pipe was silent. A groan isn't silent.
pub data Entry { previous: Note, ornament: Ornament, press: Press, at_ms: Int, is_heard: Bool }

// A pipe has no rests, so the fingers are on some note even before the first press. That's
// `opening`, which isn't an entry, since nobody pressed it.
pub type Transcript { pub readonly opening: Note, pub readonly entries: List<Entry> }
  // Read straight through, with its grace notes, it never has the same note twice in a row.
  claim notes.are_distinct([@opening] + in_full(@entries))
  // Each entry starts from the melody note before it, and has the ornament for that change.
  claim every i, entry in @entries {
    entry.previous == (if i == 0 { @opening } else { @entries[i - 1].press.note })
      and entry.ornament == ornaments.between(entry.previous, entry.press.note, entry.press.accent)
  }

// A key's press as it's saved: an entry without its ornament, which can be worked out again.
pub data Stroke { press: Press, at_ms: Int, is_heard: Bool }
Stroke is Json

// Every note on the page, from left to right.
spec fn in_full(entries: [Entry]) -> [Note] {
  entries.flat_map(entry => entry.ornament.graces + [entry.press.note])
}

// What's left once the ornaments are removed.
spec fn without_ornaments(entries: [Entry]) -> [Press] { entries.map(entry => entry.press) }

pub fn Transcript.new(opening: Note) -> Transcript {
  claim result.entries.is_empty() and result.opening == opening

  Transcript { opening, entries: [] }
}

// Writes out again what was played before.
pub fn Transcript.rewritten(opening: Note, strokes: [Stroke]) -> Transcript {
  claim result.opening == opening and result.strokes() == strokes

  var written = Transcript(opening)
  for stroke in strokes { written.write(stroke.press, stroke.at_ms, stroke.is_heard) }
  written
}

pub fn Transcript.strokes(self) -> List<Stroke> {
  claim result.map(stroke => stroke.press) == without_ornaments(@entries)

  @entries.map(it => Stroke { press: it.press, at_ms: it.at_ms, is_heard: it.is_heard })
}

// The note that the fingers are on now.
pub fn Transcript.last_note(self) -> Note { @entries.last()?.press.note else @opening }

// This is the only way to change a transcript.
pub fn Transcript.write(edit self, press: Press, at_ms: Int, is_heard: Bool) {
  // Without its ornaments, it grows by exactly what was pressed, and nothing earlier is rewritten.
  claim without_ornaments(@entries) == without_ornaments(old @entries) + [press]
  claim @entries[..old @entries.size] == old @entries and @opening == old @opening
  claim @entries.last()?.previous == old @last_note()
  claim @entries.last()?.ornament == ornaments.between(old @last_note(), press.note, press.accent)
  claim @entries.last()?.is_heard == is_heard and @entries.last()?.at_ms == at_ms

  previous = @last_note()
  ornament = ornaments.between(previous, press.note, press.accent)
  @entries.push(Entry { previous, ornament, press, at_ms, is_heard })
}

pub fn Transcript.grace_count(self) -> Int { @entries.sum(entry => entry.ornament.graces.size) }
