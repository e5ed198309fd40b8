import test_tabs { becomes_true, css, open_tab, wait }
import ./helpers {
  FakeSpeaker, entry, letters, note_count, play, reading, shared_link, strip_numbers, struck_in,
}
import ./speaker { Speaker }

with test_tabs, Speaker = FakeSpeaker {}

test "playing it back keeps the rhythm, and leaves the player's transcript alone" {
  tab = struck_in()
  expect tab.is_disabled("Play back") and tab.is_disabled("Share")
  play(tab, "2")
  wait(2s)
  play(tab, "6")
  tab.click("Play back")
  wait(2500ms)
  expect letters(tab) == "LA"
  wait(500ms)
  expect letters(tab) == "LA E"
  tab.click("Back to yours")
  expect letters(tab) == "LA E" and tab.is_visible("Your transcript")
}

test "a friend who opens the link can hear the tune, or learn it" {
  tab = struck_in()
  play(tab, "2")
  tab.press("shift+s")
  link = shared_link(tab)
  expect tab.is_visible("Copied a link to your tune.")
  (_, fragment) = link.cut('#')

  friend = open_tab("/#{fragment else ""}", browser: "phone")
  expect friend.is_visible("Someone has sent you a tune of 2 notes.")
  friend.click("Hear it")
  wait(2s)
  expect letters(friend) == "LA LA" and entry(friend, 2) == "Birl to Low A"
  friend.click("Learn it")
  expect strip_numbers(friend) == "22"
}

test "a damaged link says so, and the pipe still works" {
  tab = open_tab("/#tune=A25_!")
  expect tab.has_text(css(".alert"), "damaged")
  play(tab, "3")
  expect letters(tab) == "B"
}

test "a link that's cut short is a shorter tune, unless its last note has lost all of its length" {
  expect open_tab("/#tune=!A100_!c1").is_visible("Someone has sent you a tune of 2 notes.")
  tab = open_tab("/#tune=!A100_!c")
  expect tab.is_visible("This link's tune is damaged. Ask for it again, or play your own.")
}

test "a link that's too quick to play is slowed down, and the air lasts until its end" {
  tab = open_tab("/#tune={List.filled(50, "!A1").join("_")}")
  tab.set_frame_rate(12)
  tab.click("Hear it")
  expect becomes_true(3s, () => letters(tab) != "")

  // The first birl is six notes, and the others are four, at 20 ms a note.
  wait(2s)
  expect 24 <= note_count(tab) <= 27 and reading(tab) == "In tune"
  wait(2200ms)
  expect note_count(tab) == 50 and reading(tab) == "Groaning"
}
