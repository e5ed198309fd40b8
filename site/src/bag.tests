fn Bag.run(edit self, time: Duration, squeeze: Squeeze = 40) {
  for _ in 0..time.ms() / tick_ms { @tick(squeeze) }
}

fn struck_in() -> Bag {
  var bag = Bag()
  bag.breathe()
  bag.run(2500ms)
  bag
}

fn ticks_until_empty(take bag: Bag, squeeze: Squeeze) -> Int {
  var ticks = 0
  while bag.is_alive() {
    bag.tick(squeeze)
    ticks += 1
  }

  ticks
}

test "the first breath starts the pipe within a second, and nearly fills the bag" {
  var bag = Bag()
  bag.run(1s)
  expect bag.phase == :silent
  bag.breathe()
  bag.run(100ms)
  expect bag.phase == :striking_in
  bag.run(700ms)
  expect bag.phase == :sounding
  bag.run(1200ms)
  expect bag.air > 8_000
}

test "one breath lasts about ten seconds, and a hard squeeze spends it sooner" {
  expect 900 < ticks_until_empty(struck_in(), 40) < 1200
  expect ticks_until_empty(struck_in(), 100) < ticks_until_empty(struck_in(), 0)
}

test "a breath that's asked for during a groan waits for its end" {
  var bag = struck_in()
  bag.let_out()
  bag.breathe()
  bag.run(1500ms)
  expect bag.phase == :groaning and bag.air == 0
  bag.run(1500ms)
  expect bag.phase == :sounding
}

test "a breath pushes the pressure up, unless the arm gives way" {
  var still = struck_in()
  still.run(2s)
  expect still.is_steady()
  still.breathe()

  var giving = copy still
  for _ in 0..80 {
    still.tick(40)
    giving.tick(giving.ideal_squeeze())
  }

  expect still.pressure > true_pressure + steady_margin and giving.is_steady()
}

test "a good piper keeps it steady for as long as they like" {
  var bag = struck_in()
  for _ in 0..6_000 {
    if bag.is_low() { bag.breathe() }
    bag.tick(bag.ideal_squeeze())
    expect bag.phase == :sounding and bag.is_steady()
  }
}
