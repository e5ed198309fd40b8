// When the drum taps and the notes are due, in milliseconds from the first tap of the count. Each
// time is worked out at full speed and then stretched once, so roundings never add up.
import ./lesson { Lesson }
import ./notation { TimedNote }
import ./speed { Speed }
import ./tunes { Pulse }

pub const beats_counted = 4

// A key can count for a note that's due within this long, either way.
const window_ms = 240

pub type Timetable {
  pub readonly speed: Speed,
  pub readonly notes: List<TimedNote>,
  pub readonly due_ms: List<Int>,
  pub readonly end_ms: Int,
  pulse: Pulse,
}
  claim @due_ms.size == @notes.size

// Where a note comes at full speed. The first is on the fifth beat, unless it's the tune's pickup.
spec fn place(lesson: Lesson, position: Int) -> Int {
  4 * lesson.tune.pulse.ms
    - (if lesson.part is :whole | :phrase(1) { lesson.tune.pulse.pickup_ms } else { 0 })
    + lesson.notes[..position].sum(timed => Int(timed.ms))
}

// Whether a time is within half a millisecond of where it should be. Every note and every tap is,
// however long the tune, so the two can't drift apart.
spec fn is_true_to(ms: Int, written_ms: Int, speed: Speed) -> Bool {
  2 * (ms * speed.percent - written_ms * 100).abs() <= speed.percent
}

pub fn Timetable.new(lesson: Lesson) -> Timetable {
  claim result.notes == lesson.notes and result.speed == lesson.speed
  claim result.pulse == lesson.tune.pulse
  claim every i, due in result.due_ms { is_true_to(due, place(lesson, i), lesson.speed) }

  // It ends when the last note's length and window are both over.
  claim if result.due_ms.last() is some(due) {
    result.end_ms == max(
      lesson.speed.stretch(place(lesson, lesson.notes.size)),
      due + lesson.speed.stretch(240),
    )
  }

  (speed, pulse) = (lesson.speed, lesson.tune.pulse)
  var at_ms = beats_counted * pulse.ms, due_ms = List<Int>()
  if lesson.part is :whole | :phrase(1) { at_ms -= pulse.pickup_ms }
  for timed in lesson.notes {
    due_ms.push(speed.stretch(at_ms))
    at_ms += timed.ms
  }

  last_due = due_ms.last() else panic("every part has a note")
  end_ms = max(speed.stretch(at_ms), last_due + speed.stretch(window_ms))
  Timetable { speed, notes: lesson.notes, due_ms, end_ms, pulse }
}

pub fn Timetable.window_ms(self) -> Int { @speed.stretch(window_ms) }

// The time of the tap that has this many before it, or none if the drum has stopped by then.
pub fn Timetable.tap_ms(self, taps_before: Int) -> Int? {
  claim if result is some(ms) { is_true_to(ms, taps_before * @pulse.ms, @speed) }

  // There's always a count of four, and no tap after it comes once the run is over.
  claim if taps_before < 4 { result is not none }
  claim if taps_before >= 4 and result is some(ms) { @pulse.is_kept and ms < @end_ms }

  at_ms = @speed.stretch(taps_before * @pulse.ms)
  if taps_before < beats_counted or (@pulse.is_kept and at_ms < @end_ms) { at_ms } else { none }
}

// The beats that have gone by in full, which is negative before the count.
pub fn Timetable.beats_passed(self, now_ms: Int) -> Int {
  (now_ms * @speed.percent).floor_div(100 * @pulse.ms)
}

// A note's turn is over when its window closes, or halfway through it if that's sooner. So the next
// one is always shown before it's due.
pub fn Timetable.notes_passed(self, now_ms: Int) -> Int {
  begun = @due_ms.partition_point(due => due <= now_ms)
  if begun == 0 { return 0 }
  turn_ms = min(@window_ms(), @speed.stretch(@notes[begun - 1].ms) / 2)
  if now_ms <= @due_ms[begun - 1] + turn_ms { begun - 1 } else { begun }
}
