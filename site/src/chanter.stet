// Which note the chanter is sounding, and which are lined up behind it. A quick player can press a
// key in the middle of an ornament. Cutting that short could join two equal notes, so the new notes
// wait their turn, and the line hurries when it grows long.
import ./notes { Note, Press }
import ./ornaments

pub const grace_ms = 36
const grace_microseconds = grace_ms * 1_000
const melody_microseconds = 60_000

// Each time the line grows by this many notes, it gains its normal speed again.
const notes_to_hurry = 7

// A note, and the least time that it has to sound for.
data Tone { note: Note, microseconds: Int }

pub type Chanter { pub readonly note: Note, microseconds_left: Int, waiting: List<Tone> }
  claim notes.are_distinct(@line())

// The note that's sounding, and then those to come.
spec fn Chanter.line(self) -> [Note] { [@note] + @waiting.map(tone => tone.note) }

pub fn Chanter.new(note: Note) -> Chanter { Chanter { note, microseconds_left: 0, waiting: [] } }

fn Chanter.last_note(self) -> Note { @waiting.last()?.note else @note }

pub fn Chanter.play(edit self, press: Press) {
  claim @line()
    == old @line()
      + ornaments.between(old @last_note(), press.note, press.accent).graces
      + [press.note]

  graces = ornaments.between(@last_note(), press.note, press.accent).graces
  @waiting.append(graces.map(note => Tone { note, microseconds: grace_microseconds }))
  @waiting.push(Tone { note: press.note, microseconds: melody_microseconds })
}

// Puts the fingers on a note without playing it as a new one, as when the pipe changes hands.
pub fn Chanter.rest_on(edit self, note: Note) {
  claim @last_note() == note

  if @last_note() != note {
    @waiting.push(Tone { note, microseconds: grace_microseconds })
  }
}

pub fn Chanter.advance(edit self, microseconds: u32) {
  // However far behind it is, no note is skipped.
  claim @line() == old @line() or @line() == (old @line())[1..]

  hurry = 1 + @waiting.size / notes_to_hurry
  @microseconds_left = max(@microseconds_left - Int(microseconds) * hurry, 0)
  if @microseconds_left > 0 or @waiting.is_empty() { return }
  next = @waiting.remove(0)
  @note = next.note
  @microseconds_left = next.microseconds
}
