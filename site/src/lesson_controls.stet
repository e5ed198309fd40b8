// The row below the keys that chooses what to practise, and how.
import ./lesson { Lesson }
import ./player
import ./practice
import ./recital
import ./speed { Speed }

pub view LessonControls(lesson: Lesson) {
  <div class="controls" role="group" aria-label="Lesson">
    <PartChoice lesson={lesson}/>
    <SpeedChoice lesson={lesson}/>
    <div class="actions">
      <button class="small" on.click={hear(lesson)}>"Hear"</button>
      <button class="small" on.click={practice.start(lesson)}>"Play in time"</button>
      if lesson.part == :whole and practice.finished?.weakest_phrase(lesson.tune) is some(number) {
        <button
          class="primary small"
          on.click={player.begin_lesson(lesson.tune, :phrase(number), lesson.speed)}
        >
          "Practise phrase {number}"
        </button>
      }
    </div>
  </div>
}

fn hear(lesson: Lesson) {
  player.restart_lesson()
  recital.start_at(lesson.speed, lesson.title(), lesson.notes)
}

// The whole tune is option 0.
view PartChoice(lesson: Lesson) {
  live phrase_count = lesson.tune.phrases.size

  fn choose(number: Int) {
    player.begin_lesson(
      lesson.tune,
      if number == 0 { :whole } else { :phrase(number) },
      lesson.speed,
    )
  }

  <label>
    "Part"
    <select
      value={if lesson.part is :phrase(number) { number } else { 0 }}
      on.change={choose(value)}
    >
      <option value="0">"Whole tune"</option>
      for number in 1..=@phrase_count {
        <option value="{number}">"Phrase {number}"</option>
      }
    </select>
  </label>
}

view SpeedChoice(lesson: Lesson) {
  <label>
    "Speed"
    <select value={lesson.speed} on.change={player.begin_lesson(lesson.tune, lesson.part, value)}>
      for speed in Speed.all {
        <option value={speed.name}>"{speed.percent}%"</option>
      }
    </select>
  </label>
}
