// Which note the chanter is sounding, and which are lined up behind it. A quick player can press a
// key in the middle of an ornament. Cutting that short could join two equal notes, so the new notes
// wait their turn, and the line hurries when it grows long.
//
// It tells the time by the samples that have been played, so a note's length here is its length in
// the sound.
import ./notes { Note, Press }
import ./ornaments

pub const grace_ms = 36
const melody_ms = 60

// This is five cycles of low G. Much less would be a click, with no pitch to tell two notes apart.
const least_ms = 12

// Each time the line grows by this many notes, it gains its normal speed again.
const notes_to_hurry = 7

// A hurried note runs on to the end of its cycle, so this pace leaves the line time to catch up.
const briskest_ms = 20

pub type SampleRate = Int where it > 0
type ToneMs = Int where grace_ms <= it <= melody_ms

// A note, and the time that it has to sound for when there's no hurry.
data Tone { note: Note, ms: ToneMs }

pub type Chanter {
  sample_rate: SampleRate,
  tone: Tone,
  // How many samples that tone has sounded for.
  held: Int,
  waiting: List<Tone>,
}
  claim notes.are_distinct(@line())

// The note that's sounding, and then those to come.
pub spec fn Chanter.line(self) -> [Note] { [@tone.note] + @waiting.map(tone => tone.note) }

// Nobody pressed the first note, so it begins as if it had been held for a second already.
pub fn Chanter.new(sample_rate: SampleRate, note: Note) -> Chanter {
  claim result.line() == [note] and result.sample_rate == sample_rate

  Chanter { sample_rate, tone: Tone { note, ms: melody_ms }, held: sample_rate, waiting: [] }
}

pub fn Chanter.note(self) -> Note {
  claim result == @line()[0]

  @tone.note
}

fn Chanter.last_note(self) -> Note {
  claim result == @line().last()

  @waiting.last()?.note else @tone.note
}

pub fn Chanter.play(edit self, press: Press) {
  claim @line()
    == old @line()
      + ornaments.between(old @last_note(), press.note, press.accent).graces
      + [press.note]

  claim identical(self, Chanter { ..old self, waiting: @waiting })

  graces = ornaments.between(@last_note(), press.note, press.accent).graces
  @waiting.append(graces.map(note => Tone { note, ms: grace_ms }))
  @waiting.push(Tone { note: press.note, ms: melody_ms })
}

// Puts the fingers on a note without playing it as a new one, as when the pipe changes hands.
pub fn Chanter.rest_on(edit self, note: Note) {
  claim @last_note() == note
  claim @line() == (if old @last_note() == note { old @line() } else { old @line() + [note] })
  claim identical(self, Chanter { ..old self, waiting: @waiting })

  if @last_note() != note { @waiting.push(Tone { note, ms: grace_ms }) }
}

// Goes straight to the end of the line, which is only right while nothing can be heard.
pub fn Chanter.catch_up(edit self) {
  claim @line() == [old @last_note()] and @sample_rate == old @sample_rate

  self = Chanter(@sample_rate, @last_note())
}

// Lets one sample pass. The note can only change between two cycles of its wave, where that won't
// click.
pub fn Chanter.advance(edit self, is_between_cycles: Bool) {
  spec before = old @tone.note
  spec queued = (old @waiting).size
  spec heard_ms = (old @held + 1) * 1000 / old @sample_rate

  // However far behind it is, no note is skipped.
  claim @line() == (if @note() == before { old @line() } else { (old @line())[1..] })
  claim @held == (if @note() == before { old @held + 1 } else { 0 })
  claim @sample_rate == old @sample_rate

  // Nor is one too short to hear, and in ordinary playing each has a grace note's full length.
  claim if @note() != before { is_between_cycles and heard_ms >= 12 }
  claim if @note() != before and queued < 7 { heard_ms >= 36 }

  // It keeps moving, and as fast as it may when it's far behind.
  claim if is_between_cycles and queued > 0 and heard_ms >= 60 { @note() != before }
  claim if is_between_cycles and queued >= 28 and heard_ms >= 12 { @note() != before }

  @held += 1
  if not is_between_cycles or @waiting.is_empty() { return }
  hurry = 1 + @waiting.size / notes_to_hurry
  if @held * 1000 / @sample_rate < max(@tone.ms / hurry, least_ms) { return }
  @tone = @waiting.remove(0)
  @held = 0
}

// How long to leave after a press. Whoever waits this long can play for ever, and the sound will
// stay within a second of them.
pub fn time_needed(previous: Note, press: Press) -> Duration {
  graces = ornaments.between(previous, press.note, press.accent).graces
  Duration.from_ms((graces.size + 1) * briskest_ms)
}
