// Chooses the grace notes that lead from one melody note to the next.
import ./movements
import ./notes { Accent, Note, Press }

pub table Kind   | label: Str         | about: Str {
  plain          | "Plain change"     | "The pitch changes, so nothing has to come between the notes."
  grace          | "Grace note"       | "One finger flicks off its hole and straight back."
  thumb_grace    | "Thumb grace note" | "The usual finger is needed for high G, so the thumb flicks instead."
  strike         | "Strike"           | "The fingers bounce on the chanter, and the note dips for an instant."
  doubling       | "Doubling"         | "Two flicks, with a glimpse of the new note between them."
  thumb_doubling | "Thumb doubling"   | "Coming from high G, the thumb makes the first flick."
  half_doubling  | "Half doubling"    | "There's no room for a flick above the note, so only the second is played."
  top_doubling   | "Doubling"         | "It's too high for the usual flicks, so a dip makes it sound twice."
  throw          | "Throw"            | "The bottom hand rolls up from low G and lands on D."
  grip           | "Grip"             | "The chanter closes to low G, and one flick splits that in two."
  taorluath      | "Taorluath"        | "A grip with an E flick on the end. It's pronounced “torlooa”."
  birl           | "Birl"             | "The little finger sweeps across its hole twice."
}

pub data Ornament { kind: Kind, graces: List<Note> }

pub fn between(previous: Note, next: Note, accent: Accent) -> Ornament {
  // A repeated note always gets an ornament, and no grace note merges with its neighbor.
  claim notes.are_distinct([previous] + result.graces + [next])
  claim result.graces.size <= 5

  // A light note is ornamented only when it has to be, and a heavy one always is.
  claim if accent == :light {
    result.graces.size == (if previous == next { 1 } else { 0 })
  }

  claim if accent == :heavy { result.graces.size >= 2 }
  claim (result.kind == :plain) == result.graces.is_empty()

  // It's what its name says, and it suits both notes and the accent.
  claim movements.is_true_to_name(previous, result, next)
  claim movements.suits(result.kind, previous, next, accent)

  match accent {
    :light => light(previous, next)
    :firm => firm(previous, next)
    :heavy => heavy(previous, next)
  }
}

// How the piper plays a tune's note. A light accent is as plain as a pipe can be, since without its
// one grace note a repeat would merge with the note before it.
pub fn as_played(written: Press, is_dressed: Bool) -> Press {
  claim result.note == written.note
  claim if is_dressed { result == written }

  // Played plain, a change of note has no grace note, and a repeat has just one.
  claim every previous: Note {
    is_dressed
      or between(previous, result.note, result.accent).graces.size
        == (if previous == written.note { 1 } else { 0 })
  }

  // Two notes never merge, and none has more grace notes to fit in than the tune gave it.
  claim every previous: Note {
    graces = between(previous, result.note, result.accent).graces
    notes.are_distinct([previous] + graces + [written.note])
      and graces.size <= between(previous, written.note, written.accent).graces.size
  }

  if is_dressed { written } else { Press { ..written, accent: :light } }
}

fn made(kind: Kind, graces: [Note]) -> Ornament { Ornament { kind, graces } }

fn light(previous: Note, next: Note) -> Ornament {
  if previous != next { return made(:plain, []) }
  match next {
    :low_g => made(:grace, [:d])
    :low_a => made(:grace, [:e])
    :b | :c | :d => made(:strike, [:low_g])
    :e => made(:strike, [:low_a])
    :f => made(:strike, [:e])
    :high_g => made(:strike, [:f])
    :high_a => made(:strike, [:high_g])
  }
}

// A flick has to be higher than the notes on both sides of it, and nothing is higher than high A.
table firm(previous: Note, next: Note) -> Ornament {
  :high_a | _       => light(previous, next)
  _       | :high_a => light(previous, next)
  :high_g | _       => made(:thumb_grace, [:high_a])
  _       | :high_g => made(:thumb_grace, [:high_a])
  _       | _       => made(:grace, [:high_g])
}

table heavy(previous: Note, next: Note) -> Ornament {
  :low_a             | :low_a  => made(:birl, [:low_g, :low_a, :low_g])
  :b or :c           | :low_a  => made(:taorluath, [:low_g, :d, :low_g, :e])
  :d                 | :low_a  => made(:taorluath, [:low_g, :b, :low_g, :e])
  :high_g or :high_a | :low_a  => made(:birl, [:low_a, :low_g, :low_a, :low_g])
  _                  | :low_a  => made(:birl, [:high_g, :low_a, :low_g, :low_a, :low_g])
  :b                 | :b      => made(:grip, [:low_g, :d, :low_g])
  :c                 | :c      => made(:grip, [:low_g, :d, :low_g])
  :e                 | :e      => made(:grip, [:low_g, :d, :low_g])
  :high_a            | :high_a => made(:grip, [:low_g, :d, :low_g])
  :d                 | :d      => doubling(previous, next, :e)
  :low_g             | :d      => made(:throw, [:d, :c])
  _                  | :d      => made(:throw, [:low_g, :d, :c])
  _                  | :e      => doubling(previous, next, :f)
  _                  | :f      => doubling(previous, next, :high_g)
  :high_g            | :high_g => doubling(previous, next, :f)
  _                  | :high_g => made(:top_doubling, [:high_g, :f])
  _                  | :high_a => made(:top_doubling, [:high_a, :high_g])
  _                  | _       => doubling(previous, next, :d)
}

fn doubling(previous: Note, next: Note, second_flick: Note) -> Ornament {
  match previous {
    :high_a => made(:half_doubling, [next, second_flick])
    :high_g => made(:thumb_doubling, [:high_a, next, second_flick])
    else => made(:doubling, [:high_g, next, second_flick])
  }
}
