// A player's progress through part of a tune. It waits for each note, so there's no tempo to keep
// up with.
import ./notation { TimedNote }
import ./notes { Note }
import ./speed { Speed }
import ./tunes { Part, Tune }

pub type Lesson {
  pub readonly tune: Tune,
  pub readonly part: Part,
  pub readonly speed: Speed,
  pub readonly notes: List<TimedNote>,
  pub readonly played: Int = 0,
  pub readonly in_tune: Int = 0,
  pub readonly slips: Int = 0,
}
  claim 0 <= @in_tune <= @played <= @notes.size

pub fn Lesson.new(tune: Tune, part: Part, speed: Speed) -> Lesson {
  claim result.tune == tune and result.played == 0 and result.slips == 0
  claim result.part == part and result.notes == tune.notes(part) and result.speed == speed

  Lesson { tune, part, speed, notes: tune.notes(part) }
}

// As in "Ode to Joy, phrase 2, at 75%". The whole tune at full speed has just its title.
pub fn Lesson.title(self) -> Text {
  var title = @tune.title
  if @part is :phrase(number) { title += ", phrase {number}" }
  if @speed != :full { title += ", at {@speed.percent}%" }
  title
}

// This is none once the tune is over.
pub fn Lesson.next(self) -> TimedNote? {
  claim (result is none) == (@played == @notes.size)
  claim if result is some(timed) { timed == @notes[@played] }

  @notes.get(@played)
}

pub fn Lesson.hear(edit self, note: Note, is_steady: Bool) {
  // Only the right note moves it on, and playing on after the end doesn't spoil the score.
  claim @played == old @played + (if (old @next())?.press.note == note { 1 } else { 0 })
  claim if old @next() is none { identical(self, old self) }

  // Until then, each note is either a step or a slip, and only a steady step counts as in tune.
  claim if old @next() is not none { @played + @slips == old @played + old @slips + 1 }
  claim @in_tune == old @in_tune + (if is_steady { @played - old @played } else { 0 })
  claim identical(self, Lesson { ..old self, played: @played, in_tune: @in_tune, slips: @slips })

  wanted = @next() else return
  if wanted.press.note != note {
    @slips += 1
    return
  }

  @played += 1
  if is_steady { @in_tune += 1 }
}
