// The piper, while the ornaments are removed.
import test_tabs { becomes_true, css, wait }
import ./helpers {
  FakeSpeaker, click_key, entry, expect_notes_after, heard, held_steady, letters, play, read_out,
  reading, shared_link, switch_ornaments, tally,
}
import ./notes { Press }
import ./speaker { Speaker }

with test_tabs, Speaker = FakeSpeaker {}

test "Play back is plain and then dressed, and leaves the player's tune and link alone" {
  set_time_limit(120s)
  tab = held_steady()
  tab.click("Heavy")
  for key in ["2", "4", "5", "6"] {
    tab.press(key)
    wait(1s)
  }

  dressed = "HG LA LG LA LG LA HG C D C LG D C D HG E F E"
  link = shared_link(tab)
  expect link.ends_with("#tune=!A100_!c100_!d100_!e150")
  tab.click("Remove ornaments")
  expect shared_link(tab) == link
  tab.click("Play back")
  expect_notes_after(tab, [800, 1_000, 1_000, 1_000])
  wait(5s)
  expect heard() == "E {dressed} LA C D E" and reading(tab) == "Silent"

  tab.click("Restore ornaments")
  expect tally(tab) == "4 notes played, 0 grace notes added" and tab.count(css(".graces")) == 0
  tab.click(css("#entry-1"))
  expect tab.is_visible("Plain change to C") and tab.texts(css(".steps button")) == ["Low A", "C"]
  tab.click("Back to yours")
  expect tally(tab) == "4 notes pressed, 14 grace notes added" and shared_link(tab) == link

  tab.click("Play back")
  wait(9s)
  expect heard() == "E {dressed} LA C D E {dressed}"
  expect read_out(tab) == ["Birl to Low A", "Doubling to C", "Throw to D", "Doubling to E"]
  expect tally(tab) == "4 notes played, 14 grace notes added"
}

test "a lesson's Hear is plain at the lesson's speed, and no key flickers" {
  set_time_limit(120s)
  tab = held_steady()
  tab.click("Remove ornaments")
  tab.click("Learn Amazing Grace")
  tab.type("Part", "Phrase 1")
  tab.type("Speed", "50%")
  tab.click("Hear")
  for gap_ms in [800, 1_480, 2_960, 740, 740, 2_960, 1_480, 2_960, 1_480] {
    expect_notes_after(tab, [gap_ms])
    expect tab.count(css(".flick, .notes circle")) == 0
  }

  wait(3s)
  expect heard() == "E LA D F D F E D B LA"
  tab.click("Back to yours")
  expect letters(tab) == ""
}

test "restoring or removing the ornaments takes effect from his next note" {
  tab = held_steady(address: "/#tune=!A100_!c100_!d100_!e100")
  is_plain_first = each(true, false)
  if is_plain_first { tab.click("Remove ornaments") }
  tab.click("Hear it")
  expect_notes_after(tab, [800, 1_000])
  wait(500ms)
  tab.click(if is_plain_first { "Restore ornaments" } else { "Remove ornaments" })
  expect_notes_after(tab, [500, 1_000])
  wait(2s)
  if is_plain_first {
    expect heard() == "E LA C LG D C D HG E F E"
    expect tally(tab) == "4 notes played, 6 grace notes added"
  } else {
    expect heard() == "E HG LA LG LA LG LA HG C D C D E"
    tab.click("Restore ornaments")
    expect tally(tab) == "4 notes played, 8 grace notes added"
  }
}

test "after a plain Listen, the player's own key still has its ornament" {
  tab = held_steady()
  tab.click("Remove ornaments")
  tab.click("Listen to Amazing Grace")
  wait(2s)
  expect heard() == "E LA D"
  tab.click("Stop")
  tab.click("Back to yours")
  expect becomes_true(5s, () => reading(tab) == "Silent")
  tab.click("Breathe")
  wait(1s)
  tab.click("Heavy")
  play(tab, "4")
  expect heard() == "E LA D " + "E HG C D C"
  expect letters(tab) == "C" and tab.count(css(".graces")) == 0
  tab.click("Restore ornaments")
  expect tally(tab) == "1 note pressed, 3 grace notes added"
}

test "the player's keys keep the tune's ornaments in a lesson and in a run" {
  tab = held_steady(address: "/#tune=!c100")
  tab.click("Remove ornaments")
  tab.click("Learn it")
  if each(true, false) {
    tab.click("Play in time")
    wait(2600ms)
  }

  play(tab, "4")
  tab.click("Restore ornaments")
  expect heard() == "E HG C D C" and entry(tab, 1) == "Doubling to C"
}

test "a repeat keeps one grace note, even of the opening E, and his transcript has it" {
  tab = held_steady(address: "/#tune=!e50_!A50_!A50_.c50_.c50")
  tab.click("Remove ornaments")
  tab.click("Hear it")
  wait(3s)
  expect heard() == "E LA E LA E LA C LG C" and letters(tab) == "E LA LA C C"
  expect tab.count(css(".graces")) == 0 and tab.count(css(".key:first-child .flick")) == 1
  tab.click("Restore ornaments")
  expect tally(tab) == "5 notes played, 3 grace notes added"
  expect read_out(tab) == ["Strike to E", "Low A", "Grace note to Low A", "C", "Strike to C"]
}

test "a link that's too quick for its ornaments has the same rhythm without them" {
  tab = held_steady(address: "/#tune=!A1_!A1_.c1_d1_!e20_B1")
  if each(true, false) { tab.click("Remove ornaments") }
  tab.click("Hear it")
  expect_notes_after(tab, [800, 120, 80, 40, 20, 200])
}

// Each of the player's presses, and whether the piper is to play it plain.
type Turns = List<(Press, Bool)> where 1 <= it.size <= 5

test "however the button is used, he plays the same melody, and the player's tune is untouched" (
  turns: Turns,
) {
  set_time_limit(120s)
  tab = held_steady()
  for (press, _) in turns {
    click_key(tab, press)
    wait(200ms)
  }

  own_entries = read_out(tab)
  expect own_entries.size == turns.size
  link = shared_link(tab)
  melody = letters(tab)
  tab.click("Play back")
  var was_plain = false, graces = 0
  for i, (press, is_plain) in turns {
    if is_plain != was_plain { switch_ornaments(tab) }
    was_plain = is_plain
    before = heard()
    expect_notes_after(tab, [if i == 0 { 800 } else { 200 }])
    added = heard()[before.size..].words().list().size
    expect heard().ends_with(" {press.note.letter}")
    if is_plain {
      expect added == (if before.ends_with(" {press.note.letter}") { 2 } else { 1 })
    }

    graces += added - 1
  }

  if was_plain { tab.click("Restore ornaments") }
  expect letters(tab) == melody and tab.count(css(".graces ellipse")) == graces
  for i, (_, is_plain) in turns {
    // His first ornament starts from the player's last note, and not from the opening E.
    if i > 0 and not is_plain { expect entry(tab, i + 1) == own_entries[i] }
  }

  tab.click("Back to yours")
  expect read_out(tab) == own_entries
  expect shared_link(tab) == link
}
