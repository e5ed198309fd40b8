import ./notes { Accent, Note, Press }
import ./transcript { Transcript }

fn change(previous: Note, note: Note, accent: Accent) -> Entry {
  var written = Transcript(previous)
  written.write(Press { note, accent }, 0, true)
  written.entries[0]
}

fn moves(previous: Note, note: Note, accent: Accent) -> List<Text> {
  steps = of(change(previous, note, accent))
  List.filled_by(steps.size - 1, i => describe_move(steps[i], steps[i + 1]))
}

test "a doubling is two flicks, of different fingers" {
  expect moves(:b, :c, :heavy) == [
    "Lift top index and bottom middle. Lower bottom little.",
    "Lower top index.",
    "Lift bottom index.",
    "Lower bottom index.",
  ]
}

test "a birl is all in the little finger" {
  (lift, lower) = ("Lift bottom little.", "Lower bottom little.")
  expect moves(:low_a, :low_a, :heavy) == [lower, lift, lower, lift]
}

test "a whole hand's fingers are counted, and not listed" {
  expect moves(:low_g, :d, :light) == ["Lift 3 fingers."]
}

test "some finger moves at every step of every ornament" {
  expect moves(each(Note.all), each(Note.all), each(Accent.all)).all(move => not move.is_empty())
}

test "the strike and the doubling on high A speak of the thumb, and the rest have their usual captions" {
  (previous, note, accent) = (each(Note.all), each(Note.all), each(Accent.all))
  entry = change(previous, note, accent)
  if note == :high_a and entry.ornament.kind.label is "Strike" | "Doubling" {
    expect caption(entry).contains("thumb")
  } else {
    expect caption(entry) == entry.ornament.kind.about
  }
}
