// A lesson's life: how it begins, what restarts it, how a key counts in it, and how it ends.
import ./lesson { Lesson }
import ./notes { Accent, Note, Press }
import ./practice
import ./recital
import ./speed { Speed }
import ./tunes { Part, Tune }
import ./wind

pub var lesson: Lesson? = none

// How far the lesson has got. In a run that goes by the clock, whatever has been pressed.
pub live position = practice.notes_passed else @lesson?.played else 0
pub live wanted: Press? = @lesson?.notes.get(@position)?.press

pub fn begin(tune: Tune) {
  recital.stop()
  change_to(Lesson(tune, :whole, :full))

  // On a phone, the tunes are a long way below the piper, and an invitation can push the keys out
  // of sight.
  Window.scroll_into_view("stage")
}

// Like `begin`, this stops the piper. Choosing a part or a speed lets him play on.
pub fn begin_again() {
  recital.stop()
  restart()
}

pub fn choose_part(part: Part) {
  if @lesson is some(lesson) { change_to(Lesson(lesson.tune, part, lesson.speed)) }
}

pub fn choose_speed(speed: Speed) {
  if @lesson is some(lesson) { change_to(Lesson(lesson.tune, lesson.part, speed)) }
}

pub fn hear_part() {
  restart()
  if @lesson is some(lesson) { recital.start_at(lesson.speed, lesson.title(), lesson.notes) }
}

pub fn play_in_time() {
  restart()
  if @lesson is some(lesson) { practice.start(lesson) }
}

pub fn leave() { change_to(none) }

fn restart() {
  if @lesson is some(lesson) { change_to(Lesson(lesson.tune, lesson.part, lesson.speed)) }
}

// A run, or its score, goes with the lesson that it was in.
fn change_to(take next: Lesson?) {
  practice.forget()
  @lesson = next
}

// Counts a key in any run or lesson. It gives the tune's accent, if the key was a right one.
pub fn count_key(note: Note, is_heard: Bool, time_stamp: F64) -> Accent? {
  if practice.run is not none { return practice.judge(note, time_stamp) }
  awaited = try @wanted
  if is_heard and edit @lesson is some(lesson) { lesson.hear(note, wind.pipe.is_steady()) }
  if awaited.note == note { awaited.accent } else { none }
}
