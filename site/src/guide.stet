// The strip above the keys that leads the player through a tune.
import icons { Icon }
import ./keys
import ./learning
import ./lesson { Lesson }
import ./notation { TimedNote }
import ./practice
import ./timetable { Timetable }

pub view Guide(lesson: Lesson) {
  live total = lesson.notes.size
  live phrase_of = if lesson.part is :phrase(number) { "phrase {number} of " } else { "" }

  <div class="guide">
    if practice.finished is some(run) {
      <p class="score" role="status">{run.score()}</p>
      <button class="small" on.click={learning.play_in_time()}>"Again"</button>
    } else if lesson.next() is none {
      <p class="score" role="status">
        <strong>"You played {@phrase_of}“{lesson.tune.title}”! "</strong>
        "{lesson.in_tune} of {@total} notes were in tune, with {lesson.slips.with_noun("slip", "slips")}."
      </p>
      <button class="small" on.click={learning.begin_again()}>"Again"</button>
    } else {
      <p class="progress">
        <strong>{lesson.tune.title}</strong><span>"{learning.position} of {@total}"</span>
      </p>
      if practice.run is some(run) { <Count times={run.times}/> }
      <Upcoming lesson={lesson}/>
    }
    <button class="small" on.click={learning.leave()}>"Leave tune"</button>
  </div>
}

// This is more than fit, so the row always runs off its edge.
const notes_shown = 24

// This is in pixels, and guide.css has it too.
const gap = 3

// From any farther, the next note would be out of sight on a phone.
const longest_slide = 50

// A longer note is wider, which gives the tune's rhythm.
fn width_of(timed: TimedNote) -> Int { (22 + timed.ms / 20).clamp(30, 120) }

// How far the note at `position` has still to slide, so that it reaches the line when it's due.
fn distance_to_line(times: Timetable, position: Int, now_ms: Int) -> F64 {
  due_ms = times.due_ms.get(position) else return 0.0
  sounding = if now_ms < due_ms { position - 1 } else { position }
  if sounding < 0 { return F64(longest_slide * (due_ms - now_ms)) / F64(due_ms) }
  timed = times.notes[sounding]
  slide = min(width_of(timed) + gap, longest_slide)
  F64(slide * (due_ms - now_ms)) / F64(times.speed.stretch(timed.ms))
}

view Upcoming(lesson: Lesson) {
  live slide = if practice.run is some(run) {
    distance_to_line(run.times, learning.position, practice.now_ms)
  } else {
    0.0
  }

  <ol
    aria-label="Notes to play"
    class.timed={practice.is_under_way}
    style.--slide="{@slide.round_to(1)}px"
  >
    for i in learning.position..min(learning.position + notes_shown, lesson.notes.size) {
      timed = lesson.notes[i]
      <li style.width="{width_of(timed)}px">
        <b>"{keys.number_of(timed.press.note)}"</b>
        <small>{timed.press.note.letter}</small>
      </li>
    }
  </ol>
}

const flash_ms = 150

// It shows 1 to 4 and then a drum, and lights up at each tap.
view Count(times: Timetable) {
  live beats_passed = times.beats_passed(practice.now_ms)
  live tap_ms: Int? = if @beats_passed < 0 { none } else { times.tap_ms(@beats_passed) }

  <p
    class="count"
    class.struck={@tap_ms is some(at_ms) and practice.now_ms < at_ms + flash_ms}
    role="timer"
    aria-label="Count"
  >
    if 0 <= @beats_passed < timetable.beats_counted {
      "{@beats_passed + 1}"
    } else if @tap_ms is not none {
      <Icon name={icons.drum}/>
    }
  </p>
}
