// The player's fingers: what they press, and the transcript of it.
import ./keeping
import ./lesson { Lesson }
import ./notes { Accent, Note, Press }
import ./practice
import ./recital
import ./speaker { Speaker }
import ./speed { Speed }
import ./tunes { Part, Tune }
import ./volume
import ./wind

pub var accent = Accent.firm
pub var lesson: Lesson? = none

// Whether the staff shows ornaments, and the piper plays them. The player's own keys always do.
pub var wants_ornaments = true

// The transcript of whoever played last, which ends on the note that the fingers are on.
pub live shown = recital.latest?.written else keeping.written

// How far the lesson has got. In a run that goes by the clock, whatever has been pressed.
pub live position = practice.notes_passed else @lesson?.played else 0
pub live wanted: Press? = @lesson?.notes.get(@position)?.press

pub fn choose_accent(chosen: Accent) { @accent = chosen }

pub fn toggle_ornaments() { @wants_ornaments = not @wants_ornaments }

pub fn press(note: Note, is_stressed: Bool, time_stamp: F64) {
  recital.hand_back()
  is_heard = wind.pipe.phase != :silent
  tunes_accent = if practice.run is none {
    follow_lesson(note, is_heard)
  } else {
    practice.judge(note, time_stamp)
  }

  pressed = Press { note, accent: if is_stressed { :heavy } else { tunes_accent else @accent } }
  keeping.write(pressed, is_heard)
  Speaker.send(:play(pressed))
}

// Gives the tune's accent, if this is the note that the lesson was waiting for.
fn follow_lesson(note: Note, is_heard: Bool) -> Accent? {
  awaited = try @wanted
  if is_heard and edit @lesson is some(lesson) { lesson.hear(note, wind.pipe.is_steady()) }
  if awaited.note == note { awaited.accent } else { none }
}

pub fn learn(tune: Tune, part: Part = :whole, speed: Speed = :full) {
  if recital.playing is not none { stop() }
  begin_lesson(tune, part, speed)
}

pub fn begin_lesson(tune: Tune, part: Part, speed: Speed) {
  practice.forget()
  @lesson = Lesson(tune, part, speed)
}

pub fn restart_lesson() {
  if @lesson is some(lesson) { begin_lesson(lesson.tune, lesson.part, lesson.speed) }
}

pub fn leave_lesson() {
  practice.forget()
  @lesson = none
}

// The synthesizer isn't made until the first breath, so it has to be told what it has missed.
pub fn breathe() {
  Speaker.wake()
  Speaker.send(:volume(volume.percent))
  Speaker.send(:rest_on(@shown.last_note()))
  wind.breathe()
}

pub fn stop() {
  practice.abandon()
  recital.interrupt()
  wind.let_out()
}
