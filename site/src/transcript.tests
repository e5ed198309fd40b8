fn transcript_of(opening: Note, presses: [Press]) -> Transcript {
  var transcript = Transcript(opening)
  for press in presses { transcript.write(press, 0, true) }
  transcript
}

test "a first press of the note that's already sounding is a repeat too" {
  transcript = transcript_of(:e, [Press { note: :e, accent: :light }])
  expect transcript.entries.map(entry => entry.ornament.graces) == [[Note.low_a]]
}

test "each ornament starts from the melody note before it" {
  transcript = transcript_of(:e, [
    Press { note: :high_g, accent: :light },
    Press { note: :c, accent: :heavy },
    Press { note: :c, accent: :light },
  ])

  expect transcript.entries.map(entry => entry.ornament.kind) == [:plain, :thumb_doubling, :strike]
  expect transcript.grace_count() == 4
  expect transcript.last_note() == :c
}

test "any playing keeps its melody, and has a grace note in every repeat" (presses: List<Press>) {
  entries = transcript_of(:e, presses).entries
  expect entries.map(entry => entry.press) == presses
  for i in 1..max(presses.size, 1) {
    if presses[i].note == presses[i - 1].note {
      expect entries[i].ornament.graces.any(grace => grace != presses[i].note)
    }
  }
}
