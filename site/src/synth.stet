// Makes the pipe's sound, sample by sample. The chanter is a single oscillator, so it can only ever
// be at one pitch. This runs on the browser's audio thread, and knows nothing about the page.
import math { tau }
import ./bag { Pressure }
import ./chanter { Chanter }
import ./drum { Drum }
import ./notes { Note, Press }
import ./ornaments
import ./reed { Resonance, Wave }
import ./tuning

// What the page can tell the synthesizer.
pub type Cue = play(Press) | rest_on(Note) | pressure(Pressure) | volume(percent: Int)

const chanter_bore: List<Resonance> = [
  Resonance { hertz: 1500.0, width: 450.0, gain: 1.3 },
  Resonance { hertz: 3000.0, width: 700.0, gain: 2.0 },
]

const drone_bore: List<Resonance> = [Resonance { hertz: 1100.0, width: 600.0, gain: 1.0 }]

// A bass and two tenors. The tenors are a hair apart, as real ones are, which makes them shimmer.
const drone_hertz = [120.0, 239.9, 240.15]
const drone_level = 0.15
const chanter_level = 0.5

// The page reports the pressure once a frame, and the reeds glide to each report in about this
// long.
const glide_seconds = 0.02
const shudder_hertz = 7.0

data Drone { wave: Wave, hertz: F64, phase: F64 = 0.0 }

pub type Synth {
  sample_rate: F64,
  chanter: Chanter,
  // One for each note.
  waves: List<Wave>,
  phase: F64 = 0.0,
  drones: List<Drone>,
  drum: Drum,
  pressure: Pressure = 0,
  gliding_pressure: F64 = 0.0,
  shudder_phase: F64 = 0.0,
  volume: F64 = 1.0,
  gain: F64 = 0.0,
}

pub fn Synth.new(sample_rate: F64, note: Note) -> Synth {
  Synth {
    sample_rate,
    chanter: Chanter(sample_rate.ceil().to_int_clamped(1, Int.max_value()), note),
    waves: Note.all.map(it => Wave(F64(it.hertz), chanter_bore, sample_rate)),
    drones: drone_hertz.map(hertz => Drone { wave: Wave(hertz, drone_bore, sample_rate), hertz }),
    drum: Drum(sample_rate),
  }
}

// The notes that are to be heard, once these cues have been followed in order.
spec fn line_after(line: [Note], cues: [Cue]) -> [Note] {
  if cues.is_empty() { return line }
  before = line_after(line, cues[..cues.size - 1])
  last = before.last() else return before
  match cues[cues.size - 1] {
    :play(press) => before + ornaments.between(last, press.note, press.accent).graces + [press.note]
    :rest_on(note) if note != last => before + [note]
    else => before
  }
}

pub fn Synth.follow(edit self, cues: [Cue]) {
  // Every press joins the line of notes, once and in order, and nothing is taken out of it.
  claim @chanter.line() == line_after(old @chanter.line(), cues)

  for i, cue in cues {
    invariant @chanter.line() == line_after(old @chanter.line(), cues[..i])

    match cue {
      :play(press) => @chanter.play(press)
      :rest_on(note) => @chanter.rest_on(note)
      :pressure(pressure) => @pressure = pressure

      // Squaring suits the ear, which hears loudness by ratios.
      :volume(percent) => @volume = (F64(percent) / 100.0).powi(2)
    }
  }
}

// The block comes in silent, except where the drum is to be struck. Unlike a cue, that can be timed
// to the sample.
pub fn Synth.fill(edit self, edit block: [F32]) {
  // The line of notes moves with the samples, and leaps ahead just when there's no pressure.
  claim Chanter.advance.calls.size == block.size
  claim (Chanter.catch_up called) == (Synth.glide returned 0)

  seconds = F64(block.size) / @sample_rate
  pressure = @glide(seconds)

  // Notes that are left over from a silence mustn't play by themselves after the next breath.
  if pressure == 0 { @chanter.catch_up() }
  shudder = @shudder(seconds) * tuning.collapse(pressure)
  chanter_step = tuning.ratio(tuning.chanter_cents(pressure) + shudder) / @sample_rate
  drone_step = tuning.ratio(tuning.drone_cents(pressure) - shudder) / @sample_rate
  gain = @volume * tuning.loudness(pressure)
  gain_step = (gain - @gain) / F64(block.size)

  for edit sample in block {
    @gain += gain_step
    if sample > 0.0 { @drum.strike() }
    pipe = @gain * (@next_of_chanter(chanter_step) + @next_of_drones(drone_step))
    sample = F32(@drum.mix(pipe, @volume))
  }

  @gain = gain
}

fn Synth.glide(edit self, seconds: F64) -> Pressure {
  @gliding_pressure += (F64(@pressure) - @gliding_pressure) * min(seconds / glide_seconds, 1.0)
  @gliding_pressure.round().to_int_clamped(0, bag.most_pressure)
}

// The wobble in a groan, in cents.
fn Synth.shudder(edit self, seconds: F64) -> F64 {
  @shudder_phase = (@shudder_phase + shudder_hertz * seconds).floor_mod(1.0)
  60.0 * (tau * @shudder_phase).sin()
}

// `step` is how far through its cycle a wave of 1 Hz would move in one sample.
fn Synth.next_of_chanter(edit self, step: F64) -> F64 {
  hertz = F64(@chanter.note().hertz)
  @phase += hertz * step
  is_between_cycles = @phase >= 1.0
  @chanter.advance(is_between_cycles)
  note = @chanter.note()

  // What's left of this sample belongs to the new cycle, so it goes at the new note's pitch.
  if is_between_cycles { @phase = (@phase - 1.0) * F64(note.hertz) / hertz }

  // A chanter is boldest at the bottom of its scale, and thin at the top.
  level = chanter_level * (1.0 - 0.035 * F64(Int(note)))
  level * @waves[Int(note)].at(@phase)
}

fn Synth.next_of_drones(edit self, step: F64) -> F64 {
  var sum = 0.0
  for edit drone in @drones {
    drone.phase += drone.hertz * step
    if drone.phase >= 1.0 { drone.phase -= 1.0 }
    sum += drone.wave.at(drone.phase)
  }

  drone_level * sum
}
