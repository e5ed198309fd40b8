// A side drum: a knock on its head, and the rattle of its snares.
import math { tau }

const ring_seconds = 0.09
const head_hertz = 300.0

// The pipe can fill the speaker by itself, so it gives way by this much as a tap begins, or the two
// would clip.
const loudest_share = 0.55

pub type Drum { seconds_a_sample: F64, seconds_rung: F64 = ring_seconds, noise: u32 = 1 }

pub fn Drum.new(sample_rate: F64) -> Drum { Drum { seconds_a_sample: 1.0 / sample_rate } }

pub fn Drum.strike(edit self) { @seconds_rung = 0.0 }

// Mixes the drum's next sample with one of the pipe's.
pub fn Drum.mix(edit self, pipe: F64, volume: F64) -> F64 {
  if @seconds_rung >= ring_seconds { return pipe }
  share = loudest_share * (1.0 - @seconds_rung / ring_seconds).powi(2)
  head = (tau * head_hertz * @seconds_rung).sin()
  @noise = @noise *% 1_664_525 +% 1_013_904_223
  snares = F64(@noise >> 16) / 32_768.0 - 1.0
  @seconds_rung += @seconds_a_sample
  (1.0 - share) * pipe + share * volume * (head + snares) / 2.0
}
