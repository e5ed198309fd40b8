// One go at playing a lesson's part in time, and how each note went.
import ./notes { Accent, Note }
import ./timetable { Timetable }
import ./tunes { Tune }

const on_time_ms = 90

pub table Verdict | words: Str {
  on_time         | "on time"
  early           | "early"
  late            | "late"
  missed          | "missed"
}

pub type Run {
  pub readonly times: Timetable,
  // A note is missed until a key counts for it.
  pub readonly verdicts: List<Verdict>,
  pub readonly in_tune: Int = 0,
  pub readonly slips: Int = 0,
}
  // Each note has exactly one verdict, and only keys that counted can be in tune.
  claim @verdicts.size == @times.notes.size
  claim 0 <= @in_tune <= @verdicts.count(verdict => verdict != :missed)

pub fn Run.new(times: Timetable) -> Run {
  claim result.times == times and result.slips == 0
  claim every verdict in result.verdicts { verdict == :missed }

  Run { times, verdicts: List.filled(times.notes.size, Verdict.missed) }
}

// Whether a key is within this long of a note, where the limit is given for full speed.
spec fn Run.is_within(self, position: Int, at_ms: Int, limit_ms: Int) -> Bool {
  (at_ms - @times.due_ms[position]).abs() * @times.speed.percent <= limit_ms * 100
}

spec fn Run.could_take(self, position: Int, note: Note, at_ms: Int) -> Bool {
  @verdicts[position] == :missed
    and @times.notes[position].press.note == note
    and @is_within(position, at_ms, 240)
}

// Whether the first note's window has still to open.
pub fn Run.is_counting_in(self, at_ms: Int) -> Bool {
  claim result == (at_ms < @times.due_ms[0] and not @is_within(0, at_ms, 240))

  at_ms < @times.due_ms[0] - @times.window_ms()
}

// Judges a key, and gives the accent of the note that it counts for.
pub fn Run.hear(edit self, note: Note, at_ms: Int, is_steady: Bool) -> Accent? {
  spec before = old self
  spec size = before.verdicts.size

  // It counts just when some note could take it, and then for the earliest.
  claim (result is none) == every i in 0..size { not before.could_take(i, note, at_ms) }
  claim every i in 0..size {
    if before.could_take(i, note, at_ms)
        and every j in 0..i { not before.could_take(j, note, at_ms) } {
      result == before.times.notes[i].press.accent
        and (@verdicts[i] == :on_time) == before.is_within(i, at_ms, 90)
        and (@verdicts[i] == :on_time
          or @verdicts[i]
            == (if at_ms < before.times.due_ms[i] { Verdict.early } else { Verdict.late }))
    } else {
      @verdicts[i] == before.verdicts[i]
    }
  }

  claim @in_tune == before.in_tune + (if is_steady and result is not none { 1 } else { 0 })

  // Any other key is a slip, from when the first note's window opens until the end.
  spec has_begun = at_ms >= before.times.due_ms[0] or before.is_within(0, at_ms, 240)
  spec is_slip = result is none and has_begun and at_ms < before.times.end_ms
  claim @slips == before.slips + (if is_slip { 1 } else { 0 })

  // No key counts for two notes, takes a note from another key, or moves the beat.
  claim every later in 0..size {
    every i in 0..later {
      @verdicts[i] == before.verdicts[i] or @verdicts[later] == before.verdicts[later]
    }
  }

  claim every i, verdict in before.verdicts { verdict == :missed or @verdicts[i] == verdict }
  claim @times == before.times

  for i, due_ms in @times.due_ms {
    wanted = @times.notes[i].press
    late_ms = at_ms - due_ms
    if @verdicts[i] == :missed and wanted.note == note and late_ms.abs() <= @times.window_ms() {
      @verdicts[i] = if late_ms.abs() <= @times.speed.stretch(on_time_ms) {
        :on_time
      } else if late_ms < 0 {
        :early
      } else {
        :late
      }

      if is_steady { @in_tune += 1 }
      return wanted.accent
    }
  }

  if not @is_counting_in(at_ms) and at_ms < @times.end_ms { @slips += 1 }
  none
}

pub fn Run.count(self, verdict: Verdict) -> Int { @verdicts.count(it => it == verdict) }

pub fn Run.score(self) -> Text {
  "{@count(:on_time)} of {@verdicts.size} on time, "
    + "{@count(:early)} early, {@count(:late)} late, {@count(:missed)} missed. "
    + "{@in_tune} in tune, with {@slips.with_noun("slip", "slips")}."
}

fn Run.faults_in(self, tune: Tune, number: Int) -> Int {
  start = tune.phrases[..number - 1].sum(phrase => phrase.size)
  @verdicts[start..start + tune.phrases[number - 1].size].count(verdict => verdict != :on_time)
}

// The number of the phrase to practise, after a run of the whole of this tune.
pub fn Run.weakest_phrase(self, tune: Tune) -> Int? {
  spec count = tune.phrases.size

  claim (result is none)
    == (count < 2 or every number in 1..=count { @faults_in(tune, number) == 0 })

  // It has the most notes that weren't on time, and is the earliest in a tie.
  claim if result is some(weakest) {
    1 <= weakest <= count
      and every number in 1..=count { @faults_in(tune, number) <= @faults_in(tune, weakest) }
      and every number in 1..weakest { @faults_in(tune, number) < @faults_in(tune, weakest) }
  }

  if tune.phrases.size < 2 { return none }
  var weakest: Int? = none, most = 0
  for number in 1..=tune.phrases.size {
    invariant every earlier in 1..number { @faults_in(tune, earlier) <= most }
    invariant (weakest is none) == (most == 0) and most >= 0
    invariant if weakest is some(found) {
      1 <= found < number
        and @faults_in(tune, found) == most
        and every earlier in 1..found { @faults_in(tune, earlier) < most }
    }

    faults = @faults_in(tune, number)
    if faults > most {
      weakest = number
      most = faults
    }
  }

  weakest
}
