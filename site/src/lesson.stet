// A player's progress through a tune. It waits for each note, so there's no tempo to keep up with.
import ./notation { Beat }
import ./notes { Note }
import ./tunes { Tune }

pub type Lesson {
  pub readonly tune: Tune,
  pub readonly played: Int = 0,
  pub readonly in_tune: Int = 0,
  pub readonly slips: Int = 0,
}
  claim 0 <= @in_tune <= @played <= @tune.beats.size

pub fn Lesson.new(tune: Tune) -> Lesson {
  claim result.tune == tune and result.played == 0 and result.slips == 0

  Lesson { tune }
}

// This is none once the tune is over.
pub fn Lesson.next(self) -> Beat? {
  claim (result is none) == (@played == @tune.beats.size)
  claim if result is some(beat) { beat == @tune.beats[@played] }

  @tune.beats.get(@played)
}

pub fn Lesson.hear(edit self, note: Note, is_steady: Bool) {
  // Only the right note moves it on, and playing on after the end doesn't spoil the score.
  claim @played == old @played + (if (old @next())?.press.note == note { 1 } else { 0 })
  claim if old @next() is none { identical(self, old self) }

  // Until then, each note is either a step or a slip, and only a steady step counts as in tune.
  claim if old @next() is not none { @played + @slips == old @played + old @slips + 1 }
  claim @in_tune == old @in_tune + (if is_steady { @played - old @played } else { 0 })
  claim @tune == old @tune

  wanted = @next() else return
  if wanted.press.note != note {
    @slips += 1
    return
  }

  @played += 1
  if is_steady { @in_tune += 1 }
}
