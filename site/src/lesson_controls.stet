// The row below the keys that chooses what to practise, and how.
import ./lesson { Lesson }
import ./player

pub view LessonControls(lesson: Lesson) {
  <div class="controls" role="group" aria-label="Lesson">
    <PartChoice lesson={lesson}/>
  </div>
}

// The whole tune is option 0.
view PartChoice(lesson: Lesson) {
  live phrase_count = lesson.tune.phrases.size

  fn choose(number: Int) {
    player.begin_lesson(lesson.tune, if number == 0 { :whole } else { :phrase(number) })
  }

  <label>
    "Part"
    <select
      value={if lesson.part is :phrase(number) { number } else { 0 }}
      on.change={choose(value)}
    >
      <option value="0">"Whole tune"</option>
      for number in 1..=@phrase_count {
        <option value="{number}">"Phrase {number}"</option>
      }
    </select>
  </label>
}
