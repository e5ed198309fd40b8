fn sizes(of: Tune) -> List<Int> { of.phrases.map(phrase => phrase.size) }

test "the book's tunes have their phrases" {
  expect book.map(sizes) == [[7, 7, 7, 7, 7, 7], [8, 7, 8, 7], [9, 7, 12, 7], [14, 15, 13, 11]]
}

test "a player's tune is cut into eights, and then any remainder" (beats: List<Beat>) {
  var wanted = List.filled(beats.size / 8, 8)
  if beats.size % 8 > 0 { wanted.push(beats.size % 8) }
  expect sizes(homemade("Mine", beats)) == wanted
}
