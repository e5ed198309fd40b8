// The player's fingers: what they press, and the transcript of it.
import runs
import widgets/toasts
import ./keeping
import ./lesson { Lesson }
import ./notes { Accent, Note, Press }
import ./practice
import ./recital
import ./speaker { Speaker }
import ./speed { Speed }
import ./transcript { Transcript }
import ./tunes { Part, Tune }
import ./volume
import ./wind

pub var written = keeping.load()
pub var accent = Accent.firm
pub var lesson: Lesson? = none
var is_clear_outdated = false

// Whether the staff shows ornaments, and the piper plays them. The player's own keys always do.
pub var wants_ornaments = true

// The transcript of whoever played last, which ends on the note that the fingers are on.
pub live shown = recital.latest?.written else @written

// How far the lesson has got. In a run that goes by the clock, whatever has been pressed.
pub live position = practice.notes_passed else @lesson?.played else 0
pub live wanted: Press? = @lesson?.notes.get(@position)?.press

// Saving a long transcript at every key would delay its sound.
task keep_in_a_pause {
  restart on @written.entries.size

  await sleep(2s)
  keep()
}

task keep_when_leaving {
  loop {
    await Window.wait_for(["visibilitychange", "pagehide"])
    keep()
  }
}

// Looking first keeps a visit from saving over a newer transcript than its own.
fn keep() {
  keeping.look_again()
  keeping.save(@written)
}

// Carries on from what another visit has saved. It may have had a later Clear than this one's.
pub fn resume() {
  @is_clear_outdated = true
  @written = keeping.load()
  recital.hand_back()
}

pub fn choose_accent(chosen: Accent) { @accent = chosen }

pub fn toggle_ornaments() { @wants_ornaments = not @wants_ornaments }

pub fn press(note: Note, is_stressed: Bool, time_stamp: F64) {
  recital.hand_back()
  is_heard = wind.pipe.phase != :silent
  tunes_accent = if practice.run is none {
    follow_lesson(note, is_heard)
  } else {
    practice.judge(note, time_stamp)
  }

  pressed = Press { note, accent: if is_stressed { :heavy } else { tunes_accent else @accent } }
  @written.write(pressed, Clock.now().ms(), is_heard)
  Speaker.send(:play(pressed))
}

// Gives the tune's accent, if this is the note that the lesson was waiting for.
fn follow_lesson(note: Note, is_heard: Bool) -> Accent? {
  awaited = try @wanted
  if is_heard and edit @lesson is some(lesson) { lesson.hear(note, wind.pipe.is_steady()) }
  if awaited.note == note { awaited.accent } else { none }
}

pub fn learn(tune: Tune, part: Part = :whole, speed: Speed = :full) {
  if recital.playing is not none { stop() }
  begin_lesson(tune, part, speed)
}

pub fn begin_lesson(tune: Tune, part: Part, speed: Speed) {
  practice.forget()
  @lesson = Lesson(tune, part, speed)
}

pub fn restart_lesson() {
  if @lesson is some(lesson) { begin_lesson(lesson.tune, lesson.part, lesson.speed) }
}

pub fn leave_lesson() {
  practice.forget()
  @lesson = none
}

// The synthesizer isn't made until the first breath, so it has to be told what it has missed.
pub fn breathe() {
  Speaker.wake()
  Speaker.send(:volume(volume.percent))
  Speaker.send(:rest_on(@shown.last_note()))
  wind.breathe()
}

pub fn stop() {
  practice.abandon()
  recital.interrupt()
  wind.let_out()
}

// The fingers stay where they are, so the next ornament still suits the note that's sounding. For
// the same reason, Undo can put the old notes back in front of any that have been played since.
pub action clear() {
  restart if running

  cleared = replace(edit @written, Transcript(@written.last_note()))
  @is_clear_outdated = false
  is_undone = await runs.race(
    () => await toasts.show_with_button("Cleared your transcript.", "Undo"),
    () => {
      await until @is_clear_outdated
      false
    },
  )

  if is_undone {
    @written = Transcript.rewritten(cleared.opening, cleared.strokes() + @written.strokes())
  }
}
