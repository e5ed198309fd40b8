// A run as time passes. The drum, the strip and the keys all go by one clock, which is the one that
// stamps the browser's frames and events.
import ./lesson { Lesson }
import ./notes { Accent, Note }
import ./piping
import ./recital
import ./run { Run }
import ./speaker { Speaker }
import ./timetable { Timetable }
import ./wind

// The speaker is told of each tap this long ahead, so that a busy page can't hold it up.
const notice_ms = 500

// A finished run stays, for its score.
pub var run: Run? = none

// This is none until the pipe has struck in.
var first_tap_ms: Int? = none

// The time of the latest frame, from the first tap of the count.
pub var now_ms = -notice_ms

pub live is_under_way = keep_the_beat.running
pub live finished: Run? = if @is_under_way { none } else { @run }
pub live notes_passed: Int? = @run?.times.notes_passed(@now_ms)
pub live is_counting_in = @run?.is_counting_in(@now_ms) else false

// Any earlier run has to have been forgotten.
pub fn start(lesson: Lesson) {
  recital.hand_back()
  if wind.pipe.is_alive() { Speaker.wake() } else { piping.breathe() }
  times = Timetable(lesson)
  @run = Run(times)
  keep_the_beat(times)

  // There's no time to scroll once the count has begun.
  Window.scroll_into_view("keys")
  Window.scroll_into_view("stage")
}

fn whole_ms(time_stamp: F64) -> Int { time_stamp.round().to_int() else panic("a time is finite") }

action keep_the_beat(times: Timetable) {
  restart if running

  await until wind.pipe.phase == :sounding
  start_ms = whole_ms(await Window.next_frame()) + notice_ms
  @first_tap_ms = start_ms
  var taps_sent = 0
  while @now_ms < times.end_ms {
    while times.tap_ms(taps_sent) is some(tap_ms) and tap_ms <= @now_ms + notice_ms {
      // After a long stall, a tap is better left out than played off the beat.
      if tap_ms >= @now_ms { Speaker.tap(start_ms + tap_ms) }
      taps_sent += 1
    }

    @now_ms = whole_ms(await Window.next_frame()) - start_ms
  }
}

// Hiding the tab empties the bag too.
task end_with_the_bag {
  run while @is_under_way

  await wind.wait_until_spent()
  abandon()
}

// Judges a key by when it went down, however long the page took to notice. It gives the accent of
// the note that the key counts for.
pub fn judge(note: Note, time_stamp: F64) -> Accent? {
  at_ms = whole_ms(time_stamp) - try @first_tap_ms
  if edit @run is some(run) { run.hear(note, at_ms, wind.pipe.is_steady()) } else { none }
}

pub fn abandon() {
  if @is_under_way { forget() }
}

pub fn forget() {
  keep_the_beat.stop()
  Speaker.cancel_taps()
  @run = none
  @first_tap_ms = none
  @now_ms = -notice_ms
}
