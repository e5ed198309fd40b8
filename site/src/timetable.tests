import ./helpers { book_times, link_times }

fn Timetable.taps(self) -> List<Int> { List.filled_by(200, i => i).filter_map(i => @tap_ms(i)) }

test "the first note is due on the fifth beat, and the drum taps until the last is over" {
  times = book_times("Twinkle, Twinkle", :phrase(1), :full)
  expect times.due_ms == [1_920, 2_400, 2_880, 3_360, 3_840, 4_320, 4_800]
  expect times.end_ms == 5_760 and times.taps() == List.filled_by(12, i => 480 * i)
}

test "each tune has its own beat" {
  firsts = tunes.book.map(tune => book_times(tune.title, :whole, :full))
  expect firsts.map(times => times.taps()[1]) == [480, 440, 740, 660]
  expect firsts.map(times => times.due_ms[0]) == [1_920, 1_760, 2_960, 2_310]
}

test "only Scotland the Brave's opening E comes half a beat sooner" {
  times = book_times("Scotland the Brave", :phrase(1), :half)
  expect times.taps()[..5] == [0, 1_320, 2_640, 3_960, 5_280]
  expect times.due_ms[..3] == [4_620, 5_280, 6_600]
  expect book_times("Scotland the Brave", :phrase(each(2, 3, 4)), :half).due_ms[0] == 5_280
}

test "at 75%, where a beat is no whole number of milliseconds, the last note is still on its tap" {
  times = book_times("Ode to Joy", :whole, :three_quarters)
  expect times.due_ms[0] == 2_347 and times.due_ms[29] == 19_947 and times.tap_ms(34) == 19_947
}

test "a link has only the count, and lasts until a short last note's window is over" {
  times = link_times("A10 A10 B10", :full)
  expect times.taps() == [0, 500, 1_000, 1_500]
  expect times.due_ms == [2_000, 2_100, 2_200] and times.end_ms == 2_440
  expect link_times("A10 A10 B10", :half).end_ms == 4_880
}

test "every note has its turn from before it's due until after" (
  lengths: List<notation.Length>,
  speed: Speed,
) {
  times = link_times("A1 " + lengths.map(ms => "B{ms.ceil_div(10)}").join(" "), speed)
  for i, due in times.due_ms {
    expect [due - 4, due, due + 4].all(now_ms => times.notes_passed(now_ms) == i)
  }
}
