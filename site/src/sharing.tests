import ./notes { Press }
import ./transcript { Transcript }

fn notes_at(times: [(Press, u16)]) -> List<TimedNote> {
  var written = Transcript(:e)
  for (press, at_ms) in times { written.write(press, Int(at_ms), true) }
  notes_of(written.entries)
}

test "a pause is shortened, and a clock that goes back still gives a note some length" {
  press = Press { note: :d, accent: :heavy }
  notes = notes_at([(press, 0), (press, 255), (press, 60_000), (press, 100)])
  expect to_fragment(notes) == "tune=!d25_!d300_!d1_!d150"
}

test "a link brings back the tune that was put in it" (first: Press, rest: List<(Press, u16)>) {
  notes = notes_at([(first, u16(0))] + rest)
  expect from_fragment(to_fragment(notes)) == :tune(notes)
}

test "a link may have no tune, or a broken one" {
  expect from_fragment("") == :plain
  expect from_fragment(each("tune=", "tune=A25_!", "tune=A25_z3")) == :damaged
}
