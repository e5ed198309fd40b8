// A tune as text, such as "A2 !d4 .f1". Each word is a note in ABC notation and its length, after a
// dot if it's firm or an exclamation mark if it's heavy.
import ./notes { Accent, Note, Press }

// No pipe tune holds a note for longer than ten seconds.
pub type Length = Int where 1 <= it <= 10_000

// A melody note of a tune, with its accent and its length.
pub data TimedNote { press: Press, ms: Length }

const letters = "GABcdefga"

table mark(accent: Accent) -> Str {
  :light => ""
  :firm  => "."
  :heavy => "!"
}

// Each unit of length lasts `unit_ms`. This gives none if any word is wrong, or if there are none.
pub fn read(text: Str, unit_ms: Length) -> List<TimedNote>? {
  var notes = List<TimedNote>()
  for word in text.words() { notes.push(try read_word(word, unit_ms)) }
  if notes.is_empty() { none } else { notes }
}

fn read_word(word: [u8], unit_ms: Length) -> TimedNote? {
  accent: Accent = if word.starts_with("!") {
    :heavy
  } else if word.starts_with(".") {
    :firm
  } else {
    :light
  }

  rest = word[mark(accent).size..]
  note = Note.all[try letters.bytes.find(try rest.first())]
  units = try Length.of(try (try rest[1..].utf8()).parse_digits(10))
  TimedNote { press: Press { note, accent }, ms: try Length.of(units * unit_ms) }
}

pub fn write_word(timed: TimedNote, unit_ms: Length) -> Text {
  "{mark(timed.press.accent)}{Char(letters[Int(timed.press.note)])}{timed.ms / unit_ms}"
}
