// Carries cues from the page to the synthesizer, which lives on the browser's audio thread.
import browser
import sound
import ./synth { Cue, Synth }

// This is longer than a block of samples, so a stroke that starts a block late is still felt.
const stroke_seconds = 0.005

// Tests put a fake here, to hear what the page plays.
pub port Speaker {
  // Browsers only allow sound to start during a click or a key press, so call this from one.
  wake()
  send(cue: Cue)

  // Has the drum heard at this time, by the clock of the browser's frames.
  tap(at_ms: Int)
  cancel_taps()
}

pub data WebAudio {}

pub WebAudio is Speaker {
  fn wake(self) { open_audio() }

  fn send(self, cue: Cue) { enqueue(cue) }

  fn tap(self, at_ms: Int) { schedule_tap(at_ms) }

  fn cancel_taps(self) { drop_sticks() }
}

// There's no synthesizer, and there never will be.
pub var is_unavailable = false

// The browser wouldn't resume the sound, but may next time. The synthesizer still gets its cues, so
// that it doesn't come back stuck on an old note.
pub var is_paused = false

var audio: AudioContext? = none
var synthesizer: AudioNode? = none
var unsent: List<Cue> = []

// Each tap reaches the synthesizer through this, so disconnecting it calls off those still to come.
var sticks: GainNode? = none

fn open_audio() {
  if not window.supports("AudioContext") {
    @is_unavailable = true
  } else if @audio is some(context) {
    resume(context)
  } else {
    @audio = AudioContext()
  }
}

// A phone suspends the sound for a call, and doesn't always bring it back.
action resume(context: AudioContext) {
  restart if running

  await context.resume() catch _ {
    @is_paused = true
    return
  }

  @is_paused = false
}

fn enqueue(cue: Cue) {
  if @audio is not none and not @is_unavailable { @unsent.push(cue) }
}

// Sound that isn't running has a clock that stands still, so its taps would come off the beat.
fn schedule_tap(at_ms: Int) {
  context = @audio else return
  node = @synthesizer else return
  if context.state != :running {
    drop_sticks()
    return
  }

  route = @sticks else GainNode(context)
  route.connect(node)
  @sticks = route

  // The two clocks are compared afresh for each tap, and at the ear, so that neither their drift
  // nor the delay of wireless headphones parts the drum from the notes.
  heard = context.get_output_timestamp()
  (some(audio_seconds), some(page_ms)) = (heard.context_time, heard.performance_time) else return
  seconds = max(audio_seconds + (F64(at_ms) - page_ms) / 1000.0, context.current_time)
  stroke = ConstantSourceNode(context)
  stroke.connect(route)
  stroke.start(seconds)
  stroke.stop(seconds + stroke_seconds)
}

fn drop_sticks() {
  if @sticks.take() is some(route) { route.disconnect() }
}

task deliver {
  await until @audio is not none
  context = @audio else return
  rate = F64(context.sample_rate)
  var (node, kept) = await sound.keep(context, () => Synth(rate, :e), Synth.fill) else {
    @is_unavailable = true
    return
  }

  node.connect(context.destination)
  @synthesizer = node
  loop {
    await until not @unsent.is_empty()
    cues = replace(edit @unsent, [])
    await kept.run((edit it) => it.follow(cues))
  }
}
