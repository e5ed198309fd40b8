// These tests listen to the samples, as a tuner would.

const rate = 48_000.0

fn sounding(note: Note, pressure: Pressure = bag.true_pressure) -> Synth {
  var synth = Synth(rate, note)
  synth.follow([:pressure(pressure)])
  _ = synth.record(300ms)
  synth
}

fn Synth.record(edit self, time: Duration) -> List<F64> {
  var samples = List<F64>(), block = List.filled(96, F32(0.0))
  for _ in 0..time.ms() / 2 {
    @fill(edit block)
    samples.append(block.map(sample => F64(sample)))
  }

  samples
}

// How strongly one pitch is present, by Goertzel's method under a Hann window.
fn strength(samples: [F64], hertz: F64) -> F64 {
  factor = 2.0 * (tau * hertz / rate).cos()
  var last = 0.0, before = 0.0
  for i, sample in samples {
    window = 1.0 - (tau * F64(i) / F64(samples.size)).cos()
    next = sample * window + factor * last - before
    before = last
    last = next
  }

  2.0 * (last * last + before * before - factor * last * before).abs().sqrt() / F64(samples.size)
}

fn loudest_hertz(samples: [F64], low: Int, high: Int) -> Int {
  var best = (0.0, low)
  for hertz in low..=high { best = max(best, (strength(samples, F64(hertz)), hertz)) }
  best.1
}

fn loudest_note(samples: [F64]) -> Note {
  Note.all.max_by(note => strength(samples, F64(note.hertz))) else panic("there are notes")
}

fn peak(samples: [F64]) -> F64 { samples.map(sample => sample.abs()).max() else 0.0 }

test "each note sounds at its own pitch, over the drones, without clipping" {
  note = each(Note.all)
  samples = sounding(note).record(200ms)
  expect loudest_note(samples) == note
  expect loudest_hertz(samples, note.hertz - 8, note.hertz + 8) == note.hertz
  expect strength(samples, 120.0) > 0.05 and strength(samples, 240.0) > 0.02
  expect peak(samples) < 1.0
}

test "a new note leaves nothing of the old one sounding" {
  var synth = sounding(:d)
  expect strength(synth.record(100ms), 640.0) > 0.1
  synth.follow([:play(Press { note: :f, accent: :light })])
  _ = synth.record(4ms)
  expect strength(synth.record(100ms), 640.0) < 0.002
}

test "pressure bends the melody, and hardly moves the drones" {
  // These are 50 cents either side of F, and the bass drone's 5 cents is a third of a hertz.
  (pressure, hertz) = each((12_000, 823), (8_000, 777))
  samples = sounding(:f, pressure).record(300ms)
  expect loudest_hertz(samples, 770, 830) == hertz
  expect loudest_hertz(samples, 114, 126) == 120
}

test "the grace notes can be heard, in order, with no gap in the sound" {
  var synth = sounding(:c)
  synth.follow([
    :play(Press { note: :c, accent: :light }),
    :play(Press { note: :f, accent: :heavy }),
  ])
  var heard = List<Note>()
  for _ in 0..18 {
    samples = synth.record(18ms)
    expect peak(samples) > 0.2
    note = loudest_note(samples)
    if heard.last() != note { heard.push(note) }
  }

  expect heard == [:low_g, :c, :high_g, :f, :high_g, :f]
}

test "the least pressure that a sounding bag can have is as loud as any" {
  expect peak(sounding(:f, bag.least_pressure).record(100ms)) > 0.5
}

test "a collapsing bag groans far below the note, and an empty one is silent" {
  var synth = sounding(:f, 3_200)
  expect 570 < loudest_hertz(synth.record(40ms), 500, 830) < 620
  synth.follow([:pressure(0)])
  _ = synth.record(300ms)
  expect peak(synth.record(100ms)) == 0.0
}

test "the volume turns it down to nothing" {
  var synth = sounding(:e)
  synth.follow([:volume(0)])
  _ = synth.record(2ms)
  expect peak(synth.record(50ms)) == 0.0
}
