fn sizes(of: Tune) -> List<Int> { of.phrases.map(phrase => phrase.size) }

test "the book's tunes have their phrases" {
  expect book.map(sizes) == [[7, 7, 7, 7, 7, 7], [8, 7, 8, 7], [9, 7, 12, 7], [14, 15, 13, 11]]
}

test "a player's tune is cut into eights, and then any remainder" (notes: List<TimedNote>) {
  var wanted = List.filled(notes.size / 8, 8)
  if notes.size % 8 > 0 { wanted.push(notes.size % 8) }
  expect sizes(homemade("Mine", notes)) == wanted
}
