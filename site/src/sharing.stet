// Turns a transcript back into a tune, and carries that in a link's fragment.
import ./notation { TimedNote, Length }
import ./transcript { Entry }

const unit_ms = 10

// A long think between two notes isn't part of the tune.
const longest_ms = 3_000
const last_note_ms = 1_500

// Each note lasts until the next was pressed.
pub fn notes_of(entries: [Entry]) -> List<TimedNote> {
  claim result.map(timed => timed.press) == entries.map(entry => entry.press)

  List.filled_by(entries.size, i => {
    ms = if entries.get(i + 1) is some(next) { next.at_ms - entries[i].at_ms } else { last_note_ms }
    TimedNote { press: entries[i].press, ms: (ms / unit_ms * unit_ms).clamp(unit_ms, longest_ms) }
  })
}

// A space would have to be escaped, so the words are joined by underscores.
pub fn to_fragment(notes: [TimedNote]) -> Text {
  "tune=" + notes.map(timed => notation.write_word(timed, unit_ms)).join("_")
}

pub type Link = plain | damaged | tune(List<TimedNote>)

pub fn from_fragment(fragment: Str) -> Link {
  words = fragment.strip_prefix("tune=") else return :plain
  :tune(notation.read(words.replace("_", " "), unit_ms) else return :damaged)
}
