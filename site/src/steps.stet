// Takes a change of note apart into the positions that the hands pass through.
import ./fingering { Fingering, Hole }
import ./ornaments
import ./transcript { Entry }

pub fn of(entry: Entry) -> List<Fingering> {
  // The slow motion has the same notes as the transcript, in the same order.
  claim result.map(step => step.note)
    == [entry.previous] + entry.ornament.graces + [entry.press.note]

  // The melody notes are fingered in full, and each grace note leads to the step after it.
  claim result[0] == Fingering { note: entry.previous }
  claim result[result.size - 1] == Fingering { note: entry.press.note }
  claim every i in 1..result.size - 1 { result[i].leads_to == result[i + 1].note }

  spec previous = entry.previous
  spec note = entry.press.note
  spec is_real = entry.ornament == ornaments.between(previous, note, entry.press.accent)
  spec is_strike_or_doubling = if entry.press.accent == :heavy {
    previous != note
  } else {
    previous == note
  }

  // Once the hands reach high A in its strike or doubling, only the thumb moves.
  claim if is_real and note == :high_a and is_strike_or_doubling {
    every i in 1..result.size {
      every hole: Hole {
        hole == :thumb or result[i].is_open(hole) == Fingering { note: :high_a }.is_open(hole)
      }
    }
  }

  // In every other change of note, a step's fingers go by its own note and the next.
  claim if is_real and not (note == :high_a and is_strike_or_doubling) {
    every step in result {
      step == Fingering { note: step.note, leads_to: step.leads_to }
    }
  }

  graces = entry.ornament.graces
  flicks = List.filled_by(graces.size, i => {
    Fingering {
      note: graces[i],
      leads_to: graces.get(i + 1) else entry.press.note,
      is_brushed: is_brushed(entry),
    }
  })

  [Fingering { note: entry.previous }] + flicks + [Fingering { note: entry.press.note }]
}

// On high A, a piper makes the dip with the thumb alone.
fn is_brushed(entry: Entry) -> Bool {
  entry.press.note == :high_a and entry.ornament.kind is :strike | :top_doubling
}

pub fn caption(entry: Entry) -> Str {
  if not is_brushed(entry) { return entry.ornament.kind.about }
  if entry.ornament.kind == :strike {
    "The thumb brushes across its hole, and the note dips for an instant."
  } else {
    "The hands go to high A, and a brush of the thumb makes it sound twice."
  }
}

// Says which fingers move, as in "Lift top index. Lower bottom ring."
pub fn describe_move(from: Fingering, to: Fingering) -> Text {
  lifted = Hole.all.filter(hole => to.is_open(hole) and not from.is_open(hole))
  lowered = Hole.all.filter(hole => from.is_open(hole) and not to.is_open(hole))
  [sentence("Lift", lifted), sentence("Lower", lowered)].filter(it => not it.is_empty()).join(" ")
}

fn sentence(verb: Str, holes: [Hole]) -> Text {
  if holes.is_empty() { return "" }
  if holes.size > 2 { return "{verb} {holes.size} fingers." }
  "{verb} {holes.map(hole => hole.finger).join(" and ")}."
}
