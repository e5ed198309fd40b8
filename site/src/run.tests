import ./helpers { book_times, link_times }
import ./speed { Speed }

// Each key is its number and its time.
fn played(times: Timetable, keys: [(Int, Int)]) -> Run {
  var run = Run(times)
  for (number, at_ms) in keys { _ = run.hear(Note.all[number - 1], at_ms, true) }
  run
}

test "both limits are inclusive, and stretch with the speed" {
  (speed, due, near, far) = each(
    (Speed.full, 2_000, 90, 240),
    (Speed.three_quarters, 2_667, 120, 320),
    (Speed.half, 4_000, 180, 480),
  )
  offsets = [-far - 1, -far, -near - 1, -near, near, near + 1, far, far + 1]
  runs = offsets.map(offset => played(link_times("A100", speed), [(2, due + offset)]))
  expect runs.map(run => run.verdicts[0])
    == [:missed, :early, :early, :on_time, :on_time, :late, :late, :missed]
  expect runs.map(run => run.slips) == [0, 0, 0, 0, 0, 0, 0, 1]
}

test "a key counts for the earliest note that it can, even if a later one is nearer" {
  run = played(link_times("A10 A10 B10", :full), [(2, 2_100), (2, 2_150), (2, 2_200), (3, 2_430)])
  expect run.verdicts == [:late, :on_time, :late]
  expect run.score() == "1 of 3 on time, 0 early, 2 late, 0 missed. 3 in tune, with 1 slip."
}

test "at the very end the last note can still be played, but nothing is a slip" {
  run = played(link_times("A10", :full), [(5, 2_240), (2, 2_240), (2, 9_000)])
  expect run.verdicts == [:late] and run.slips == 0
}

test "rattling through a tune in two seconds scores next to nothing" {
  times = book_times("Twinkle, Twinkle", :whole, :full)
  keys = List.filled_by(42, i => (Int(times.notes[i].press.note) + 1, 1_920 + 48 * i))
  expect played(times, keys).count(:missed) >= 37
}

test "the weakest phrase has most notes that weren't on time, and is the earliest in a tie" {
  // Ode to Joy's phrases end on its notes 8, 15, 23 and 30.
  for (faulty, weakest) in [
    ("", 0), ("8", 1), ("9", 2), ("30", 4), ("15 16", 2), ("1 23 24 25", 4),
  ] {
    var run = Run(book_times("Ode to Joy", :whole, :full))
    for i, due in copy run.times.due_ms {
      is_faulty = " {faulty} ".contains(" {i + 1} ")
      _ = run.hear(
        run.times.notes[i].press.note,
        due + (if is_faulty { [-100, 100, 99_000][i % 3] } else { 0 }),
        true,
      )
    }

    expect (run.weakest_phrase(tunes.book[1]) else 0) == weakest
  }
}
