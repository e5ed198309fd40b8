// What each ornament's name means, and where a piper would use it. None of this runs. It's what
// the tables in ornaments.stet are proved against, so it mustn't share any code with them.
import ./notes { Accent, Note }
import ./ornaments { Kind, Ornament }

pub spec fn is_true_to_name(previous: Note, ornament: Ornament, next: Note) -> Bool {
  graces = ornament.graces
  match ornament.kind {
    :plain => graces.is_empty() and previous != next

    // One flick, which is above the notes on both sides of it.
    :grace => graces.size == 1
      and graces[0] is :d | :e | :high_g
      and is_above(graces[0], previous)
      and is_above(graces[0], next)

    :thumb_grace => graces == [:high_a] and max(Int(previous), Int(next)) == Int(Note.high_g)

    // A repeated note dips, and comes back.
    :strike => previous == next and graces.size == 1 and is_dip(next, graces[0])

    // The new note is glimpsed, and then split from itself. A flick leads in, if one fits.
    :doubling => is_above(:high_g, previous)
      and is_above(:high_g, next)
      and graces == [:high_g, next, splitter(next)]

    :thumb_doubling => previous == :high_g and graces == [:high_a, next, splitter(next)]
    :half_doubling => previous == :high_a and graces == [next, splitter(next)]
    :top_doubling => next is :high_g | :high_a and graces == [next, splitter(next)]

    // Low G, D and C, of which the low G may be sounding already.
    :throw =>
      next == :d and graces == (if previous == :low_g { [:d, :c] } else { [:low_g, :d, :c] })

    :grip => graces == grip_from(previous)
    :taorluath => next == :low_a and graces == grip_from(previous) + [:e]

    // Low A dips twice. The hands have to get there first, with a flick if one fits.
    :birl => next == :low_a and graces == way_to_low_a(previous) + [:low_g, :low_a, :low_g]
  }
}

// Whether it's the right sort of ornament for this change of note.
pub spec fn suits(kind: Kind, previous: Note, next: Note, accent: Accent) -> Bool {
  has_room_for_flick = previous != :high_a and next != :high_a
  if accent == :heavy { return suits_heavy(kind, previous, next) }
  if accent == :firm and has_room_for_flick { return kind is :grace | :thumb_grace }
  if previous != next { return kind == :plain }

  // Low G can't dip, and low A's dip is kept for the birl.
  kind == (if next is :low_g | :low_a { Kind.grace } else { Kind.strike })
}

spec fn suits_heavy(kind: Kind, previous: Note, next: Note) -> Bool {
  if next == :low_a {
    return kind == (if previous is :b | :c | :d { Kind.taorluath } else { Kind.birl })
  }

  if next == :d and previous != :d { return kind == :throw }
  if next == previous and next is :b | :c | :e | :high_a { return kind == :grip }
  kind is :doubling | :thumb_doubling | :half_doubling | :top_doubling
}

spec fn is_above(upper: Note, lower: Note) -> Bool { upper.hertz > lower.hertz }

// The bottom hand closes the whole chanter. Above it one finger falls, which for E leaves low A.
spec fn is_dip(note: Note, dip: Note) -> Bool {
  if is_above(:e, note) { return dip == :low_g }
  if note == :e { dip == :low_a } else { Int(dip) == Int(note) - 1 }
}

// What splits a doubled note in two: a D flick under D, then the note above, and at the top, where
// there's no finger to spare, the note below.
spec fn splitter(note: Note) -> Note {
  if is_above(:d, note) { return :d }
  Note.all[if is_above(:high_g, note) { Int(note) + 1 } else { Int(note) - 1 }]
}

// The flick is D, unless that finger has only just come down.
spec fn grip_from(previous: Note) -> [Note] {
  [:low_g, if previous == :d { Note.b } else { Note.d }, :low_g]
}

spec fn way_to_low_a(previous: Note) -> [Note] {
  if previous == :low_a { return [] }
  if is_above(:high_g, previous) { [:high_g, :low_a] } else { [:low_a] }
}
