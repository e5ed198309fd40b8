// The bag as time passes, with the player's breaths and arm, and the help that they've asked for.
import ./bag { Bag, Pressure, Squeeze }
import ./speaker { Speaker }

// The trace has the last four seconds of pressure.
pub const trace_size = 100
const ticks_a_trace_point = 4

// After a stall, the bag catches up by no more than this, so that it can't die unseen.
const longest_frame_ms = 100.0

pub var pipe = Bag()
pub var squeeze: Squeeze = 40
pub var is_arm_helped = false
pub var is_breath_helped = false

// The newest comes first.
pub var trace: List<Pressure> = []
var ticks = 0

pub fn breathe() { @pipe.breathe() }

pub fn let_out() { @pipe.let_out() }

// Moving the arm takes it back from the helper.
pub fn set_squeeze(percent: Int) {
  @is_arm_helped = false
  @squeeze = percent.clamp(0, bag.full_squeeze)
}

pub fn toggle_arm_help() { @is_arm_helped = not @is_arm_helped }

pub fn toggle_breath_help() { @is_breath_helped = not @is_breath_helped }

task keep_time {
  run while @pipe.phase != :silent or @pipe.wants_breath or @pipe.lungs != :ready

  var done_until = await Window.next_frame()
  loop {
    now = await Window.next_frame()
    done_until = max(done_until, now - longest_frame_ms)
    while done_until + F64(bag.tick_ms) <= now {
      done_until += F64(bag.tick_ms)
      tick()
    }

    Speaker.send(:pressure(@pipe.pressure))
  }
}

// A hidden tab gets no frames, so its bag would never drain, and it would drone for ever.
task stop_when_hidden {
  loop {
    await Window.wait_for(["visibilitychange"])
    if Window.is_visible() { continue }
    @pipe = Bag()
    @trace.clear()
    Speaker.send(:pressure(0))
  }
}

fn tick() {
  if @is_breath_helped and @pipe.is_low() { @pipe.breathe() }
  if @is_arm_helped and @pipe.is_alive() { @squeeze = @pipe.ideal_squeeze() }
  @pipe.tick(@squeeze)
  extend_trace()
}

fn extend_trace() {
  @ticks += 1
  if @pipe.phase == :silent {
    @trace.clear()
  } else if @ticks % ticks_a_trace_point == 0 {
    @trace.insert(0, @pipe.pressure)
    @trace.truncate(trace_size)
  }
}
