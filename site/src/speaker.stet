// Carries cues from the page to the synthesizer, which lives on the browser's audio thread.
import browser
import sound
import ./synth { Cue, Synth }

// Tests put a fake here, to hear what the page plays.
pub port Speaker {
  // Browsers only allow sound to start during a click or a key press, so call this from one.
  wake()
  send(cue: Cue)
}

pub data WebAudio {}

pub WebAudio is Speaker {
  fn wake(self) { open_audio() }

  fn send(self, cue: Cue) { enqueue(cue) }
}

// There's no synthesizer, and there never will be.
pub var is_unavailable = false

// The browser wouldn't resume the sound, but may next time. The synthesizer still gets its cues, so
// that it doesn't come back stuck on an old note.
pub var is_paused = false

var audio: AudioContext? = none
var unsent: List<Cue> = []

fn open_audio() {
  if not window.supports("AudioContext") {
    @is_unavailable = true
  } else if @audio is some(context) {
    resume(context)
  } else {
    @audio = AudioContext()
  }
}

// A phone suspends the sound for a call, and doesn't always bring it back.
action resume(context: AudioContext) {
  restart if running

  await context.resume() catch _ {
    @is_paused = true
    return
  }

  @is_paused = false
}

fn enqueue(cue: Cue) {
  if @audio is not none and not @is_unavailable { @unsent.push(cue) }
}

task deliver {
  await until @audio is not none
  context = @audio else return
  rate = F64(context.sample_rate)
  var (node, kept) = await sound.keep(context, () => Synth(rate, :e), Synth.fill) else {
    @is_unavailable = true
    return
  }

  node.connect(context.destination)
  loop {
    await until not @unsent.is_empty()
    cues = replace(edit @unsent, [])
    await kept.run((edit it) => it.follow(cues))
  }
}
