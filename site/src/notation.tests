test "a word has an accent, a note and a length" {
  expect read("G1 .c2  !a10", 100) == [
    TimedNote { press: Press { note: :low_g, accent: :light }, ms: 100 },
    TimedNote { press: Press { note: :c, accent: :firm }, ms: 200 },
    TimedNote { press: Press { note: :high_a, accent: :heavy }, ms: 1000 },
  ]
}

test "anything that the pipe couldn't play is refused" {
  text = each(
    "",
    " ",
    "b1",
    "A",
    "!",
    "A0",
    "A-1",
    "A1 z",
    "!.A1",
    "A101",
    "é1",
    "A99999999999999999999",
  )
  expect read(text, 100) is none
}
