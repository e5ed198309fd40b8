// A reed's tone, as one cycle of its wave, which can be played at any pitch.
import math { tau }

const samples_a_cycle = 1024

// Harmonics above this would only be harsh.
const highest_hertz = 9_000.0

// A band of pitches that a pipe's bore makes louder.
pub data Resonance { hertz: F64, width: F64, gain: F64 }

// The last sample repeats the first, so that reading between two of them never has to wrap.
pub type Wave { samples: List<F64> }

// Builds the wave from its harmonics. `sample_rate` leaves out those that a device couldn't play.
pub fn Wave.new(hertz: F64, resonances: [Resonance], sample_rate: F64) -> Wave {
  harmonics = (min(highest_hertz, sample_rate * 0.45) / hertz).to_int_clamped(1, 48)
  var samples = List.filled(samples_a_cycle + 1, 0.0)
  for harmonic in 1..=harmonics {
    strength = boost(hertz * F64(harmonic), resonances) / F64(harmonic).pow(1.25)
    for i in 0..=samples_a_cycle {
      samples[i] += strength * (tau * F64(harmonic * i) / F64(samples_a_cycle)).sin()
    }
  }

  peak = samples.map(sample => sample.abs()).max() else panic("a wave has samples")
  Wave { samples: samples.map(sample => sample / peak) }
}

fn boost(hertz: F64, resonances: [Resonance]) -> F64 {
  1.0 + resonances.sum(it => it.gain / (1.0 + ((hertz - it.hertz) / it.width).powi(2)))
}

// `phase` runs from 0 up to 1 through the cycle. Every wave is 0 where its cycle begins.
pub fn Wave.at(self, phase: F64) -> F64 {
  position = phase * F64(samples_a_cycle)
  index = position.to_int_clamped(0, samples_a_cycle - 1)
  @samples[index] + (@samples[index + 1] - @samples[index]) * (position - F64(index))
}
