// The bag: how breaths fill it, how the reeds drain it, and what pressure the arm keeps in it.
// It moves in fixed ticks and whole numbers, so it behaves the same at any frame rate.

pub const tick_ms = 10

pub const capacity = 10_000
pub const full_squeeze = 100

// The chanter agrees with the drones at this pressure, and close to it they still sound steady.
pub const true_pressure = 10_000
pub const steady_margin = 400

// Even a slack arm keeps this much pressure, which is enough for every reed to sound.
pub const least_pressure = 6_400
pub const most_pressure = 14_000

const first_blow_ticks = 200
const blow_ticks = 90
const inhale_ticks = 40
const groan_ticks = 180
const air_blown_a_tick = 48
const pressure_a_squeeze = 36

pub type Air = Int where 0 <= it <= capacity
pub type Squeeze = Int where 0 <= it <= full_squeeze
pub type Pressure = Int where 0 <= it <= most_pressure

// Striking in is the start of the deep first breath, in which the reeds swoop up to pitch.
pub type Phase = silent | striking_in | sounding | groaning
pub type Lungs = ready | blowing(ticks_left: Int) | inhaling(ticks_left: Int)

// The jobs that are being done for the player.
pub data Helpers { arm: Bool = false, breath: Bool = false }

pub type Bag {
  pub readonly phase: Phase = :silent,
  pub readonly air: Air = 0,
  pub readonly pressure: Pressure = 0,
  pub readonly lungs: Lungs = :ready,
  pub readonly wants_breath: Bool = false,
}
  // There's air in the bag exactly when the pipe is alive.
  claim (@air > 0) == (@phase is :striking_in | :sounding)
  claim if @phase == :sounding { @pressure >= least_pressure }
  claim if @phase == :silent { @pressure == 0 }

pub fn Bag.new() -> Bag { Bag {} }

pub fn Bag.is_alive(self) -> Bool {
  claim result == (@air > 0)

  @phase is :striking_in | :sounding
}

pub fn Bag.is_blowing(self) -> Bool { @lungs is :blowing(_) }

pub fn Bag.is_steady(self) -> Bool { (@pressure - true_pressure).abs() <= steady_margin }

// Whether a good piper would breathe now.
pub fn Bag.is_low(self) -> Bool {
  @is_alive() and not @is_blowing() and @air < capacity * 2 / 5
}

// Whether it's up to the player to breathe now.
pub fn Bag.needs_breath(self, helpers: Helpers) -> Bool { @is_low() and not helpers.breath }

// Where a good piper's arm would be.
pub fn Bag.ideal_squeeze(self) -> Squeeze {
  // However full the bag is, some squeeze puts the pipe in tune.
  claim (pressure_from(@air, result, @is_blowing()) - true_pressure).abs() < steady_margin / 10

  (true_pressure - pressure_from(@air, 0, @is_blowing())) / pressure_a_squeeze
}

// Asks for one breath, which begins as soon as the lungs are ready and any groan is over.
pub fn Bag.breathe(edit self) {
  claim identical(self, Bag { ..old self, wants_breath: true })

  @wants_breath = true
}

// A pipe has no off switch, so the way to stop one is to empty it.
pub fn Bag.let_out(edit self) {
  claim @air == 0 and not @wants_breath and @pressure == old @pressure
  claim @phase == (if old @phase == :silent { Phase.silent } else { Phase.groaning })

  @wants_breath = false
  @lungs = :ready
  @air = 0
  if @phase != :silent { @phase = :groaning }
}

pub fn Bag.tick(edit self, squeeze: Squeeze) {
  // Whatever the arm does, a sounding pipe goes on until its bag is empty, and then it groans.
  claim if old @phase == :sounding {
    @phase == (if @air > 0 { Phase.sounding } else { Phase.groaning })
  }

  claim if old @is_alive() { @phase != :silent }

  // Air comes only from breaths, and a groan only sinks.
  claim if old @is_alive() and not @is_blowing() { @air < old @air }
  claim if old @phase == :groaning { @phase == :silent or @pressure < old @pressure }

  // A groan ends in silence, and at this rate even the longest is over within three seconds.
  claim if @phase == :groaning and old @phase == :groaning { @pressure <= old @pressure - 50 }
  claim if old @phase == :groaning { @phase is :groaning | :silent }

  // Nor is it cut short. It starts from a working pressure, and so lasts over a second.
  claim if old @phase == :sounding { @pressure >= least_pressure }
  claim if old @phase == :groaning { @pressure >= old @pressure - 60 }

  // However hard it's squeezed, a full bag lasts over eight seconds.
  claim @air >= old @air - 12

  // A breath that's asked for is taken once the lungs are ready, and it fills the bag.
  claim if old @wants_breath and old @lungs == :ready and old @phase != :groaning { @is_blowing() }
  claim if @is_blowing() and old @phase != :groaning { @air > old @air or @air == capacity }

  if @phase == :groaning {
    @pressure = max(@pressure - true_pressure / groan_ticks, 0)
    if @pressure == 0 { @phase = :silent }
    return
  }

  @move_lungs()
  is_blowing = @is_blowing()
  if @phase == :silent and not is_blowing { return }

  @air = air_after_tick(@air, @pressure, is_blowing)
  lag = if @phase == :sounding { 8 } else { 40 }
  @pressure += (pressure_from(@air, squeeze, is_blowing) - @pressure) / lag
  @phase = if @air == 0 {
    :groaning
  } else if @pressure >= least_pressure {
    :sounding
  } else {
    :striking_in
  }
}

fn Bag.move_lungs(edit self) {
  breath = if @phase == :silent { first_blow_ticks } else { blow_ticks }
  @lungs = match @lungs {
    :blowing(left) => if left > 1 { :blowing(left - 1) } else { :inhaling(inhale_ticks) }
    :inhaling(left) => if left > 1 { :inhaling(left - 1) } else { :ready }
    :ready => if replace(edit @wants_breath, false) { :blowing(breath) } else { :ready }
  }
}

// The harder the reeds are blown, the more air they take.
fn air_after_tick(air: Air, pressure: Pressure, is_blowing: Bool) -> Air {
  used = 1 + pressure / 1_400
  (air + (if is_blowing { air_blown_a_tick } else { 0 }) - used).clamp(0, capacity)
}

// A full bag and a breath both push, so the arm has to ease off for them and make up for their
// loss.
fn pressure_from(air: Air, squeeze: Squeeze, is_blowing: Bool) -> Pressure {
  least_pressure + air * 3 / 10 + squeeze * pressure_a_squeeze + (if is_blowing { 600 } else { 0 })
}
