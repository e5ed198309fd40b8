// With this rate, a sample is a millisecond.
const rate = 1_000

// Each note that sounds in the next `time`, with how many milliseconds it lasts.
fn Chanter.listen(edit self, time: Duration) -> List<(Note, Int)> {
  var heard = List<(Note, Int)>()
  for _ in 0..time.ms() {
    @advance(true)
    if heard.last()?.0 != @note() { heard.push((@note(), 0)) }
    heard[heard.size - 1].1 += 1
  }

  heard
}

test "an ornament flickers past, and then its melody note is held" {
  var chanter = Chanter(rate, :low_a)
  chanter.play(Press { note: :c, accent: :heavy })
  expect chanter.listen(1s) == [(Note.high_g, 36), (Note.c, 36), (Note.d, 36), (Note.c, 892)]
}

test "a press in the middle of an ornament doesn't cut it short" {
  var chanter = Chanter(rate, :low_a)
  chanter.play(Press { note: :c, accent: :heavy })
  _ = chanter.listen(50ms)
  chanter.play(Press { note: :c, accent: :light })
  expect chanter.listen(1s).map(heard => heard.0) == [:c, :d, :c, :low_g, :c]
}

test "twenty birls at once are all played, within two seconds" {
  var chanter = Chanter(rate, :low_a)
  for _ in 0..20 { chanter.play(Press { note: :low_a, accent: :heavy }) }
  expect chanter.listen(2s).size == 80 and chanter.waiting.is_empty()
}

test "a melody note lasts 60 ms, though the next key is already waiting" {
  var chanter = Chanter(rate, :low_a)
  for note in [Note.b, :c] { chanter.play(Press { note, accent: :firm }) }
  expect chanter.listen(1s) == [(Note.high_g, 36), (Note.b, 60), (Note.high_g, 36), (Note.c, 868)]
}
