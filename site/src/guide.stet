// The strip above the keys that leads the player through a tune.
import ./keys
import ./lesson { Lesson }
import ./player
import ./practice

pub view Guide(lesson: Lesson) {
  live total = lesson.beats.size
  live phrase_of = if lesson.part is :phrase(number) { "phrase {number} of " } else { "" }

  <div class="guide">
    if practice.run is some(run) and not practice.is_under_way {
      <p class="score" role="status">{run.score()}</p>
      <button class="small" on.click={practice.start(lesson)}>"Again"</button>
    } else if lesson.next() is none {
      <p class="score" role="status">
        <strong>"You played {@phrase_of}“{lesson.tune.title}”! "</strong>
        "{lesson.in_tune} of {@total} notes were in tune, with {lesson.slips.with_noun("slip", "slips")}."
      </p>
      <button
        class="small"
        on.click={player.learn(lesson.tune, part: lesson.part, speed: lesson.speed)}
      >
        "Again"
      </button>
    } else {
      <p class="progress">
        <strong>{lesson.tune.title}</strong><span>"{lesson.played} of {@total}"</span>
      </p>
      <Upcoming lesson={lesson}/>
    }
    <button class="small" on.click={player.leave_lesson()}>"Leave tune"</button>
  </div>
}

// This is more than fit, so the row always runs off its edge.
const notes_shown = 24

// A longer note is wider, which gives the tune's rhythm.
view Upcoming(lesson: Lesson) {
  <ol aria-label="Notes to play">
    for i in lesson.played..min(lesson.played + notes_shown, lesson.beats.size) {
      beat = lesson.beats[i]
      <li style.width="{min(22 + beat.ms / 20, 120)}px">
        <b>"{keys.number_of(beat.press.note)}"</b>
        <small>{beat.press.note.letter}</small>
      </li>
    }
  </ol>
}
