// The row below the keys that chooses what to practise, and how.
import ./learning
import ./lesson { Lesson }
import ./practice
import ./speed { Speed }

pub view LessonControls(lesson: Lesson) {
  <div class="controls" role="group" aria-label="Lesson">
    <PartChoice lesson={lesson}/>
    <SpeedChoice lesson={lesson}/>
    <div class="actions">
      <button class="small" on.click={learning.hear_part()}>"Hear"</button>
      <button class="small" on.click={learning.play_in_time()}>"Play in time"</button>
      if lesson.part == :whole and practice.finished?.weakest_phrase(lesson.tune) is some(number) {
        <button class="primary small" on.click={learning.choose_part(:phrase(number))}>
          "Practise phrase {number}"
        </button>
      }
    </div>
  </div>
}

// The whole tune is option 0.
view PartChoice(lesson: Lesson) {
  live phrase_count = lesson.tune.phrases.size

  fn choose(number: Int) {
    learning.choose_part(if number == 0 { :whole } else { :phrase(number) })
  }

  <label>
    "Part"
    <select
      value={if lesson.part is :phrase(number) { number } else { 0 }}
      on.change={choose(value)}
    >
      <option value="0">"Whole tune"</option>
      for number in 1..=@phrase_count {
        <option value="{number}">"Phrase {number}"</option>
      }
    </select>
  </label>
}

view SpeedChoice(lesson: Lesson) {
  <label>
    "Speed"
    <select value={lesson.speed} on.change={learning.choose_speed(value)}>
      for speed in Speed.all {
        <option value={speed.name}>"{speed.percent}%"</option>
      }
    </select>
  </label>
}
