// Carries cues from the page to the synthesizer, which lives on the browser's audio thread.
import browser
import sound
import worker
import ./missed { Missed }
import ./notes
import ./synth { Cue, Synth }

// This is longer than a block of samples, so a tap that starts a block late is still felt.
const tap_seconds = 0.005

// A request that's lost can take minutes to fail, and holds up any other for the same script.
const patience = 5s

// Tests put a fake here, to hear what the page plays.
pub port Speaker {
  // Browsers only allow sound to start during a click or a key press, so call this from one.
  wake()
  send(cue: Cue)

  // Has the drum heard at this time, by the clock of the browser's frames.
  tap(at_ms: Int)
  cancel_taps()
}

pub data WebAudio {}

pub WebAudio is Speaker {
  fn wake(self) { open_audio() }

  fn send(self, cue: Cue) { enqueue(cue) }

  fn tap(self, at_ms: Int) { schedule_tap(at_ms) }

  fn cancel_taps(self) { drop_sticks() }
}

// It's awaited at first, and each of the other states is final.
type Synthesizer = awaited(Awaited) | loaded(Loaded) | unavailable

data Awaited {
  missed: Missed = Missed {},
  // A breath asks for a try at loading by leaving a context here. Each try needs a new one, since a
  // context never asks twice for a script.
  next_try: AudioContext? = none,
  // Whether any try has failed, or outlasted `patience`.
  is_overdue: Bool = false,
}

data Loaded {
  context: AudioContext,
  node: AudioNode,
  unsent: List<Cue>,
  // Each tap reaches the node through this, so disconnecting it calls off those still to come.
  sticks: GainNode? = none,
  // The browser wouldn't resume the sound, but may next time. The synthesizer still gets its cues,
  // so that it doesn't come back stuck on an old note.
  is_paused: Bool = false,
}

var synthesizer = Synthesizer.awaited(Awaited {})

// Why there's no sound. The next breath may mend all but the first.
pub type Trouble = unavailable | not_loaded | paused

pub live trouble: Trouble? = match @synthesizer {
  :awaited(awaited) => if awaited.is_overdue { :not_loaded } else { none }
  :loaded(loaded) => if loaded.is_paused { :paused } else { none }
  :unavailable => :unavailable
}

fn open_audio() {
  if @synthesizer is :loaded(loaded) {
    resume(loaded.context)
  } else if not has_web_audio() {
    @synthesizer = :unavailable
  } else if edit @synthesizer is :awaited(awaited) and awaited.next_try is none {
    awaited.next_try = AudioContext()
  }
}

// A page with no https has the first of these, but not the second.
fn has_web_audio() -> Bool {
  window.supports("AudioContext") and window.supports("AudioWorkletNode")
}

// A phone suspends the sound for a call, and doesn't always bring it back.
action resume(context: AudioContext) {
  restart if running

  var is_refused = false
  await context.resume() catch _ { is_refused = true }
  if edit @synthesizer is :loaded(loaded) { loaded.is_paused = is_refused }
}

live is_trying = @synthesizer is :awaited(_) and run_synthesizer.running
live is_try_wanted = @synthesizer is :awaited(awaited) and awaited.next_try is not none

fn take_next_try() -> AudioContext? {
  if edit @synthesizer is :awaited(awaited) { awaited.next_try.take() } else { none }
}

// Makes one try at a time, until one succeeds. A breath that comes during a try gets its own if
// that fails, as the connection may be back.
task keep_trying {
  loop {
    await until @is_try_wanted
    context = take_next_try() else continue
    run_synthesizer(context)
    await race(() => await sleep(patience), () => { await until not @is_trying })
    if edit @synthesizer is :awaited(awaited) { awaited.is_overdue = true }

    // A slow try may yet succeed, so it only gives way to another.
    await until not @is_trying or @is_try_wanted
    if @synthesizer is :loaded(_) { return }
    run_synthesizer.stop()
    discard(context)
  }
}

action discard(context: AudioContext) {
  overlap if running

  await context.close() catch _ {}
}

// One try. A synthesizer only lasts as long as the action that loaded it, so if it loads, this
// stays to deliver its cues, and never ends.
action run_synthesizer(context: AudioContext) {
  skip if running

  rate = F64(context.sample_rate)
  var (node, kept) =
    await sound.keep(context, () => Synth(rate, notes.opening), Synth.fill) else return
  connect(context, node)
  await deliver_cues(edit kept)
}

fn connect(context: AudioContext, node: AudioNode) {
  :awaited(awaited) = @synthesizer else return
  if awaited.next_try is some(spare) { discard(spare) }
  node.connect(context.destination)
  @synthesizer = :loaded(Loaded { context, node, unsent: awaited.missed.cues() })
}

fn enqueue(cue: Cue) {
  match edit @synthesizer {
    :awaited(awaited) => awaited.missed.add(cue)
    :loaded(loaded) => loaded.unsent.push(cue)
    :unavailable => {}
  }
}

fn deliver_cues(edit kept: worker.Kept<Synth>) {
  loop {
    await until @synthesizer is :loaded(loaded) and not loaded.unsent.is_empty()
    cues = take_unsent()
    await kept.run((edit it) => it.follow(cues))
  }
}

fn take_unsent() -> List<Cue> {
  if edit @synthesizer is :loaded(loaded) { replace(edit loaded.unsent, []) } else { [] }
}

// Sound that isn't running has a clock that stands still, so its taps would come off the beat.
fn schedule_tap(at_ms: Int) {
  :loaded(Loaded { context, node, sticks, .. }) = @synthesizer else return
  if context.state != :running {
    drop_sticks()
    return
  }

  route = sticks else GainNode(context)
  route.connect(node)
  if edit @synthesizer is :loaded(loaded) { loaded.sticks = route }

  // The two clocks are compared afresh for each tap, and at the ear, so that neither their drift
  // nor the delay of wireless headphones parts the drum from the notes.
  heard = context.get_output_timestamp()
  (some(audio_seconds), some(page_ms)) = (heard.context_time, heard.performance_time) else return
  seconds = max(audio_seconds + (F64(at_ms) - page_ms) / 1000.0, context.current_time)
  tap = ConstantSourceNode(context)
  tap.connect(route)
  tap.start(seconds)
  tap.stop(seconds + tap_seconds)
}

fn drop_sticks() {
  if edit @synthesizer is :loaded(loaded) and loaded.sticks.take() is some(route) {
    route.disconnect()
  }
}
