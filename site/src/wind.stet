// The bag as time passes, with the player's breaths and arm, and the help that they've asked for.
import ./bag { Bag, Helpers, Pressure, Squeeze }
import ./speaker { Speaker }

// The trace has the last four seconds of pressure.
pub const trace_size = 100
const ticks_a_trace_point = 4

// After a stall, the bag catches up by no more than this, so that it can't die unseen.
const longest_frame_ms = 100.0

pub var pipe = Bag()
pub var squeeze: Squeeze = 40
pub var helpers = Helpers {}

// What the player had chosen, while a recital has both helpers on.
var own_helpers: Helpers? = none

// The newest comes first.
pub var trace: List<Pressure> = []
var ticks = 0

pub live is_at_rest = @pipe.phase == :silent and not @pipe.wants_breath and @pipe.lungs == :ready

pub fn breathe() { @pipe.breathe() }

pub fn let_out() { @pipe.let_out() }

// Waits until the air in the bag, or that of a breath that's been asked for, has all gone.
pub fn wait_until_spent() {
  // A breath begins at a later tick, and after any groan, so an empty bag may be about to fill. If
  // the breath is called off first, as by hiding the tab, the pipe comes to rest instead.
  await until @pipe.is_alive() or @is_at_rest
  await until not @pipe.is_alive()
}

// Moving the arm takes it back from the helper.
pub fn set_squeeze(percent: Int) {
  choose_arm_help(false)
  @squeeze = percent.clamp(0, bag.full_squeeze)
}

// A choice that's made during a recital outlasts it.
pub fn choose_arm_help(is_on: Bool) {
  @helpers.arm = is_on
  if edit @own_helpers is some(own) { own.arm = is_on }
}

pub fn choose_breath_help(is_on: Bool) {
  @helpers.breath = is_on
  if edit @own_helpers is some(own) { own.breath = is_on }
}

pub fn borrow_helpers() {
  if @own_helpers is none { @own_helpers = @helpers }
  @helpers = Helpers { arm: true, breath: true }
}

pub fn return_helpers() {
  if @own_helpers.take() is some(own) { @helpers = own }
}

task keep_time {
  run while not @is_at_rest

  var done_until = await Window.next_frame()
  loop {
    now = await Window.next_frame()
    done_until = max(done_until, now - longest_frame_ms)
    while done_until + F64(bag.tick_ms) <= now {
      done_until += F64(bag.tick_ms)
      tick()
    }

    Speaker.send(:pressure(@pipe.pressure))
  }
}

// A hidden tab gets no frames, so its bag would never drain, and it would drone for ever.
task stop_when_hidden {
  loop {
    await Window.wait_for(["visibilitychange"])
    if Window.is_visible() { continue }
    @pipe = Bag()
    @trace.clear()
    Speaker.send(:pressure(0))
  }
}

fn tick() {
  if @helpers.breath and @pipe.is_low() { @pipe.breathe() }
  if @helpers.arm and @pipe.is_alive() { @squeeze = @pipe.ideal_squeeze() }
  @pipe.tick(@squeeze)
  extend_trace()
}

fn extend_trace() {
  @ticks += 1
  if @pipe.phase == :silent {
    @trace.clear()
  } else if @ticks % ticks_a_trace_point == 0 {
    @trace.insert(0, @pipe.pressure)
    @trace.truncate(trace_size)
  }
}
