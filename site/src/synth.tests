// These tests listen to the samples, as a tuner would.
import ./ornaments

const rate = 48_000.0

fn sounding(note: Note, pressure: Pressure = bag.true_pressure) -> Synth {
  var synth = Synth(rate, note)
  synth.follow([:pressure(pressure)])
  _ = synth.record(300ms)
  synth
}

fn Synth.record(edit self, time: Duration) -> List<F64> {
  var samples = List<F64>(), block = List.filled(96, F32(0.0))
  for _ in 0..time.ms() / 2 {
    block.fill(0.0)
    @fill(edit block)
    samples.append(block.map(sample => F64(sample)))
  }

  samples
}

// How strongly one pitch is present, by Goertzel's method under a Hann window.
fn strength(samples: [F64], hertz: F64) -> F64 {
  factor = 2.0 * (tau * hertz / rate).cos()
  var last = 0.0, before = 0.0
  for i, sample in samples {
    window = 1.0 - (tau * F64(i) / F64(samples.size)).cos()
    next = sample * window + factor * last - before
    before = last
    last = next
  }

  2.0 * (last * last + before * before - factor * last * before).abs().sqrt() / F64(samples.size)
}

fn loudest_hertz(samples: [F64], low: Int, high: Int) -> Int {
  var best = (0.0, low)
  for hertz in low..=high { best = max(best, (strength(samples, F64(hertz)), hertz)) }
  best.1
}

fn loudest_note(samples: [F64]) -> Note {
  Note.all.max_by(note => strength(samples, F64(note.hertz))) else panic("there are notes")
}

fn peak(samples: [F64]) -> F64 { samples.map(sample => sample.abs()).max() else 0.0 }

test "each note sounds at its own pitch, over the drones, without clipping" {
  note = each(Note.all)
  samples = sounding(note).record(200ms)
  expect loudest_note(samples) == note
  expect loudest_hertz(samples, note.hertz - 8, note.hertz + 8) == note.hertz
  expect strength(samples, 120.0) > 0.05 and strength(samples, 240.0) > 0.02
  expect peak(samples) < 1.0
}

test "a new note leaves nothing of the old one sounding" {
  var synth = sounding(:d)
  expect strength(synth.record(100ms), 640.0) > 0.1
  synth.follow([:play(Press { note: :f, accent: :light })])
  _ = synth.record(4ms)
  expect strength(synth.record(100ms), 640.0) < 0.002
}

test "pressure bends the melody, and hardly moves the drones" {
  // These are 50 cents either side of F, and the bass drone's 5 cents is a third of a hertz.
  (pressure, hertz) = each((12_000, 823), (8_000, 777))
  samples = sounding(:f, pressure).record(300ms)
  expect loudest_hertz(samples, 770, 830) == hertz
  expect loudest_hertz(samples, 114, 126) == 120
}

test "the grace notes can be heard, in order, with no gap in the sound" {
  var synth = sounding(:c)
  synth.follow([
    :play(Press { note: :c, accent: :light }),
    :play(Press { note: :f, accent: :heavy }),
  ])
  var heard = List<Note>()
  for _ in 0..18 {
    samples = synth.record(18ms)
    expect peak(samples) > 0.2
    note = loudest_note(samples)
    if heard.last() != note { heard.push(note) }
  }

  expect heard == [:low_g, :c, :high_g, :f, :high_g, :f]
}

test "the least pressure that a sounding bag can have is as loud as any" {
  expect peak(sounding(:f, bag.least_pressure).record(100ms)) > 0.5
}

test "a collapsing bag groans far below the note, and an empty one is silent" {
  var synth = sounding(:f, 3_200)
  expect 570 < loudest_hertz(synth.record(40ms), 500, 830) < 620
  synth.follow([:pressure(0)])
  _ = synth.record(300ms)
  expect peak(synth.record(100ms)) == 0.0
}

test "a key is heard in the groan, but not after it" {
  // A quarter of the way from the least pressure to none, high A has sunk to about 805 Hz.
  var synth = sounding(:b, 4_800)
  expect strength(synth.record(40ms), 805.0) < 0.05
  synth.follow([:play(Press { note: :high_a, accent: :light })])
  expect strength(synth.record(40ms), 805.0) > 0.1
  synth.follow([:pressure(0)])
  _ = synth.record(300ms)
  synth.follow([:play(Press { note: :d, accent: :heavy })])
  expect peak(synth.record(300ms)) == 0.0
}

test "half the volume is a quarter of the level" {
  var half = sounding(:e)
  half.follow([:volume(50)])
  _ = half.record(2ms)
  full = sounding(:e).record(102ms)[96..].map(sample => sample / 4.0)
  expect peak(half.record(100ms)).is_near(peak(full), 0.001)
}

test "the two tenor drones swell and fade against each other, every four seconds" {
  var synth = sounding(:f)
  levels = List.filled_by(9, _ => strength(synth.record(500ms), 240.0))
  expect levels[3] < levels[0] / 2.0 and levels[7] > 2.0 * levels[3]
}

test "the drones sink in the groan too" {
  // At half the least pressure they're 567 cents flat, which takes the bass from 120 Hz to 86.
  expect 84 <= loudest_hertz(sounding(:f, 3_200).record(300ms), 60, 130) <= 88
}

test "the volume turns it down to nothing" {
  var synth = sounding(:e)
  synth.follow([:volume(0)])
  _ = synth.record(2ms)
  expect peak(synth.record(50ms)) == 0.0
}

table Device   | sample_rate: F64 {
  headset      | 16_000.0
  compact_disc | 44_100.0
  laptop       | 48_000.0
  studio       | 96_000.0
  finest       | 192_000.0
}

// A note that was heard, and how long it lasted.
data Heard { note: Note, ms: F64 }

// Plays each press after its wait in milliseconds, with the drones stopped, and listens until
// `tail_ms` after the last. The blocks are of the size that browsers use.
fn perform(sample_rate: F64, presses: [(Int, Press)], tail_ms: Int) -> List<Heard> {
  var synth = Synth(sample_rate, :low_a), samples = List<F32>(), now_ms = 100
  synth.drones.clear()
  synth.gliding_pressure = F64(bag.true_pressure)
  synth.follow([:pressure(bag.true_pressure)])
  for (wait_ms, press) in presses {
    now_ms += wait_ms
    synth.record_until(edit samples, F64(now_ms) * sample_rate / 1000.0)
    synth.follow([:play(press)])
  }

  synth.record_until(edit samples, F64(now_ms + tail_ms) * sample_rate / 1000.0)
  notes_in(samples[128..], sample_rate)
}

fn Synth.record_until(edit self, edit samples: List<F32>, size: F64) {
  var block = List.filled(128, F32(0.0))
  while F64(samples.size) < size {
    block.fill(0.0)
    @fill(edit block)
    samples.extend(block)
  }
}

// Names each cycle of the wave by its length, so even a note of one cycle is noticed. A cycle
// begins where the wave rises through zero, on its way from its trough to its peak.
fn notes_in(samples: [F32], sample_rate: F64) -> List<Heard> {
  var heard = List<Heard>(), last_start: F64? = none, has_dipped = false
  for i in 1..samples.size {
    (before, after) = (F64(samples[i - 1]), F64(samples[i]))
    if before < -0.25 { has_dipped = true }
    if not has_dipped or after < 0.0 { continue }
    has_dipped = false
    start = F64(i) - after / (after - before)
    seconds = (start - (replace(edit last_start, start) else continue)) / sample_rate
    note =
      Note.all.min_by(it => (F64(it.hertz) - 1.0 / seconds).abs()) else panic("there are notes")
    if heard.last()?.note != note { heard.push(Heard { note, ms: 0.0 }) }
    heard[heard.size - 1].ms += seconds * 1000.0
  }

  heard
}

// A measured length can be out by a sample at each end.
fn lasts(heard: Heard, least_ms: F64, sample_rate: F64) -> Bool {
  heard.ms >= least_ms - 2000.0 / sample_rate
}

test "a flood of birls loses no note, and each lasts 12 ms, at any sample rate" {
  set_time_limit(120s)
  sample_rate = each(Device.all).sample_rate
  birl = (10, Press { note: :low_a, accent: :heavy })
  heard = perform(sample_rate, List.filled(200, birl), 10_000)
  expect heard.size == 1 + 800
  expect heard.map(it => it.note) == List.filled_by(801, i => [Note.low_a, :low_g][i % 2])
  expect heard.all(it => lasts(it, 12.0, sample_rate))
}

test "in any playing, the samples have each note and its ornament, in order, and nothing else" (
  presses: List<(u8, Press)>,
  device: Device,
) {
  set_time_limit(120s)
  var wanted = List.filled(1, Note.low_a)
  for (_, press) in presses {
    wanted.append(ornaments.between(wanted[wanted.size - 1], press.note, press.accent).graces)
    wanted.push(press.note)
  }

  // Each press comes within 64 ms of the last, so most of them land in the middle of an ornament.
  timed = presses.map(((wait, press)) => (Int(wait) / 4, press))
  heard = perform(device.sample_rate, timed, 1_000 + 15 * wanted.size)
  expect heard.map(it => it.note) == wanted
  expect heard.all(it => lasts(it, 12.0, device.sample_rate))
}

test "an unhurried grace note lasts 36 ms, and at most a cycle more" {
  sample_rate = each(Device.all).sample_rate
  heard = perform(sample_rate, [(0, Press { note: :c, accent: :heavy })], 300)
  expect heard.map(it => it.note) == [:low_a, :high_g, :c, :d, :c]
  expect heard[1..4].all(it => lasts(it, 36.0, sample_rate) and it.ms < 38.0)
}

test "at the piper's quickest, the sound ends within a second of his last press" (
  first: Press,
  rest: List<Press>,
  device: Device,
) {
  set_time_limit(120s)
  phrase = [first] + rest
  var timed = List<(Int, Press)>(), previous = Note.low_a, wait_ms = 0, count = 1
  for i in 0..150 {
    press = phrase[i % phrase.size]
    timed.push((wait_ms, press))
    wait_ms = chanter.time_needed(previous, press).ms()
    graces = ornaments.between(previous, press.note, press.accent).graces
    count += graces.size + 1
    previous = press.note
  }

  expect perform(device.sample_rate, timed, 1_000).size == count
}

test "the first cycle after an octave's leap is in tune, even with few samples to a cycle" {
  doublings = List.filled(100, (0, Press { note: :low_g, accent: :heavy }))
  heard = perform(Device.headset.sample_rate, doublings, 8_000)
  expect heard[1..].map(it => it.note)
    == List.filled_by(400, i => [Note.high_g, :low_g, :d, :low_g][i % 4])
}

// Brings a silent pipe straight up to pitch, with the drones stopped, and names what it plays.
fn Synth.notes_after_breath(edit self) -> List<Note> {
  var samples = List<F32>()
  @drones.clear()
  @gliding_pressure = F64(bag.true_pressure)
  @follow([:pressure(bag.true_pressure)])
  @record_until(edit samples, rate / 4.0)
  notes_in(samples[128..], rate).map(it => it.note)
}

test "keys that were mashed in silence don't sound when the next breath comes" {
  var synth = Synth(rate, :e)
  synth.follow(List.filled(100, Cue.play(Press { note: :low_a, accent: :heavy })))
  _ = synth.record(500ms)
  expect synth.notes_after_breath() == [:low_a]
}

// The presses are repeated, to leave a line that's longer than the silence.
test "whatever was played before or during a silence, the pipe comes back on the last key alone" (
  before: List<Press>,
  during: List<Press>,
) {
  set_time_limit(120s)
  var synth = sounding(:e)
  for _ in 0..20 { synth.follow(before.map(press => Cue.play(press))) }
  synth.follow([:pressure(0)])
  _ = synth.record(250ms)
  synth.follow(during.map(press => Cue.play(press)))
  expect peak(synth.record(2ms)) == 0.0
  expect synth.notes_after_breath() == [(before + during).last()?.note else :e]
}

// Records 200 ms, with the drum struck on the sample at 50 ms.
fn Synth.record_tap(edit self) -> List<F64> {
  var block = List.filled(9_600, F32(0.0))
  block[2_400] = 1.0
  @fill(edit block)
  block.map(sample => F64(sample))
}

test "a tap begins on its own sample, doesn't clip, and leaves the pipe as it was" {
  note = each(Note.all)
  (tapped, plain) = (sounding(note).record_tap(), sounding(note).record(200ms))
  changed = List.filled_by(9_600, i => i).filter(i => (tapped[i] - plain[i]).abs() > 0.001)
  expect changed.first() == 2_400 and changed.all(i => i < 7_200)
  expect strength(tapped[1_800..4_200], 300.0) > 0.1 and strength(plain[1_800..4_200], 300.0) < 0.01
  expect strength(tapped[2_400..4_800], F64(note.hertz))
    > strength(plain[2_400..4_800], F64(note.hertz)) / 2.0
  expect peak(tapped) < 1.0
}

test "the drum obeys the volume" {
  (percent, level) = each((50, 0.25), (0, 0.0))
  var full = Synth(rate, :e), quiet = Synth(rate, :e)
  quiet.follow([:volume(percent)])
  loudest = peak(full.record_tap())
  expect loudest > 0.4 and peak(quiet.record_tap()) == loudest * level
}
