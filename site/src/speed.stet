// How slowly a lesson goes.

pub table Speed  | percent: Int {
  half           | 50
  three_quarters | 75
  full           | 100
}

// How long something takes at this speed, if it takes `ms` at full speed.
pub fn Speed.stretch(self, ms: Int) -> Int {
  // It's exact to the nearest millisecond, however long the time is.
  claim 2 * (result * @percent - ms * 100).abs() <= @percent

  (ms * 100 + @percent / 2).floor_div(@percent)
}

expect Speed.all.map(speed => speed.stretch(440)) == [880, 587, 440]
