// A player's progress through a tune. It waits for each note, so there's no tempo to keep up with.
import ./notation { Beat }
import ./notes { Note }
import ./tunes { Tune }

pub type Lesson {
  pub readonly tune: Tune,
  pub readonly played: Int = 0,
  pub readonly in_tune: Int = 0,
  pub readonly slips: Int = 0,
}
  claim 0 <= @in_tune <= @played <= @tune.beats.size

pub fn Lesson.new(tune: Tune) -> Lesson { Lesson { tune } }

// This is none once the tune is over.
pub fn Lesson.next(self) -> Beat? { @tune.beats.get(@played) }

pub fn Lesson.hear(edit self, note: Note, is_steady: Bool) {
  // Only the right note moves it on, and playing on after the end doesn't spoil the score.
  claim @played == old @played + (if (old @next())?.press.note == note { 1 } else { 0 })
  claim if old @next() is none { identical(self, old self) }

  wanted = @next() else return
  if wanted.press.note != note {
    @slips += 1
    return
  }

  @played += 1
  if is_steady { @in_tune += 1 }
}
