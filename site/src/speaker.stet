// Carries cues from the page to the synthesizer, which lives on the browser's audio thread.
import browser
import runs
import sound
import ./missed { Missed }
import ./notes
import ./synth { Cue, Synth }

// This is longer than a block of samples, so a tap that starts a block late is still felt.
const tap_seconds = 0.005

// A request that's lost can take minutes to fail, and holds up any other for the same script.
const patience = 5s

// Tests put a fake here, to hear what the page plays.
pub port Speaker {
  // Browsers only allow sound to start during a click or a key press, so call this from one.
  wake()
  send(cue: Cue)

  // Has the drum heard at this time, by the clock of the browser's frames.
  tap(at_ms: Int)
  cancel_taps()
}

pub data WebAudio {}

pub WebAudio is Speaker {
  fn wake(self) { open_audio() }

  fn send(self, cue: Cue) { enqueue(cue) }

  fn tap(self, at_ms: Int) { schedule_tap(at_ms) }

  fn cancel_taps(self) { drop_sticks() }
}

// There's no synthesizer, and there never will be.
pub var is_unavailable = false

// The synthesizer's script didn't come, or hasn't for a long time. It may at the next breath.
pub var is_not_loaded = false

// The browser wouldn't resume the sound, but may next time. The synthesizer still gets its cues, so
// that it doesn't come back stuck on an old note.
pub var is_paused = false

// These are none until the synthesizer has loaded.
var audio: AudioContext? = none
var synthesizer: AudioNode? = none

// A context never asks twice for a script, so each try at loading it has a new one.
var next_try: AudioContext? = none

var missed = Missed {}
var unsent: List<Cue> = []

// Each tap reaches the synthesizer through this, so disconnecting it calls off those still to come.
var sticks: GainNode? = none

fn open_audio() {
  // A page with no https has the first of these, but not the second.
  if not (window.supports("AudioContext") and window.supports("AudioWorkletNode")) {
    @is_unavailable = true
  } else if @audio is some(context) {
    resume(context)
  } else if @next_try is none {
    @next_try = AudioContext()
  }
}

// A phone suspends the sound for a call, and doesn't always bring it back.
action resume(context: AudioContext) {
  restart if running

  await context.resume() catch _ {
    @is_paused = true
    return
  }

  @is_paused = false
}

fn enqueue(cue: Cue) {
  if @audio is none { @missed.add(cue) } else { @unsent.push(cue) }
}

// Sound that isn't running has a clock that stands still, so its taps would come off the beat.
fn schedule_tap(at_ms: Int) {
  context = @audio else return
  node = @synthesizer else return
  if context.state != :running {
    drop_sticks()
    return
  }

  route = @sticks else GainNode(context)
  route.connect(node)
  @sticks = route

  // The two clocks are compared afresh for each tap, and at the ear, so that neither their drift
  // nor the delay of wireless headphones parts the drum from the notes.
  heard = context.get_output_timestamp()
  (some(audio_seconds), some(page_ms)) = (heard.context_time, heard.performance_time) else return
  seconds = max(audio_seconds + (F64(at_ms) - page_ms) / 1000.0, context.current_time)
  tap = ConstantSourceNode(context)
  tap.connect(route)
  tap.start(seconds)
  tap.stop(seconds + tap_seconds)
}

fn drop_sticks() {
  if @sticks.take() is some(route) { route.disconnect() }
}

// A breath that comes during one try gets its own if that fails, as the connection may be back.
task load {
  loop {
    await until @next_try is not none
    context = @next_try.take() else continue
    await runs.race(() => await deliver(context), () => await lose_patience())
    discard(context)
  }
}

// This returns once the script is overdue, and a breath has asked for another try.
fn lose_patience() {
  await sleep(patience)
  @is_not_loaded = @audio is none
  await until @is_not_loaded and @next_try is not none
}

action discard(context: AudioContext) {
  overlap if running

  await context.close() catch _ {}
}

// This only returns if the script fails to load.
fn deliver(context: AudioContext) {
  rate = F64(context.sample_rate)
  var (node, kept) = await sound.keep(context, () => Synth(rate, notes.opening), Synth.fill) else {
    @is_not_loaded = true
    return
  }

  if @next_try.take() is some(spare) { discard(spare) }
  node.connect(context.destination)
  @audio = context
  @synthesizer = node
  @is_not_loaded = false
  @unsent = @missed.cues()
  loop {
    await until not @unsent.is_empty()
    cues = replace(edit @unsent, [])
    await kept.run((edit it) => it.follow(cues))
  }
}
