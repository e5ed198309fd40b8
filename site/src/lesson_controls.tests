import test_tabs { becomes_true, css, open_tab, wait }
import ./helpers {
  FakeSpeaker, entry, expect_notes_after, heading, letters, note_count, play, progress, score,
  strip, struck_in,
}
import ./speaker { Speaker }

with test_tabs, Speaker = FakeSpeaker {}

test "a lesson on one phrase waits for just its notes, and Again stays on it" {
  tab = struck_in()
  tab.click("Learn Amazing Grace")
  tab.type("Part", "Phrase 2")
  expect progress(tab) == "0 of 7" and strip(tab) == "LA D F D F E HA"
  play(tab, "25758769")
  expect score(tab)
    == "You played phrase 2 of “Amazing Grace”! 7 of 7 notes were in tune, with 1 slip."
  tab.click("Again")
  expect tab.value("Part") == "2" and strip(tab) == "LA D F D F E HA"
}

test "a link of 17 notes has phrases of 8, 8 and 1" {
  tab = open_tab("/#tune={"A9_".repeat(8)}{"B9_".repeat(8)}c9")
  tab.click("Learn it")
  expect tab.count(css("label:first-child option")) == 4
  for (part, notes) in [
    ("Phrase 1", "LA ".repeat(8)),
    ("Phrase 2", "B ".repeat(8)),
    ("Phrase 3", "C"),
  ] {
    tab.type("Part", part)
    expect strip(tab) == notes.trim()
  }
}

test "choosing a part restarts the lesson, and Learn begins with the whole tune" {
  tab = struck_in()
  tab.click("Learn Ode to Joy")
  play(tab, "44")
  tab.type("Part", "Phrase 1")
  expect progress(tab) == "0 of 8"

  // The keys still play while the choice has the focus.
  tab.press_in("Part", "4")
  expect progress(tab) == "1 of 8" and letters(tab) == "C C C"
  if each(true, false) { tab.type("Part", "Whole tune") } else { tab.click("Learn Ode to Joy") }
  expect progress(tab) == "0 of 30" and tab.value("Part") == "0"
}

test "choosing a speed restarts the lesson, and only Learn forgets it" {
  tab = struck_in()
  tab.click("Learn Ode to Joy")
  tab.type("Part", "Phrase 1")
  play(tab, "44")
  tab.type("Speed", "75%")
  expect progress(tab) == "0 of 8"
  tab.type("Part", "Phrase 2")
  play(tab, "2234433")
  tab.click("Again")
  expect progress(tab) == "0 of 7" and tab.value("Speed") == "three_quarters"
  tab.click("Learn Ode to Joy")
  expect tab.value("Speed") == "full"
}

test "Hear plays the part at its speed and restarts the lesson, and Listen keeps its own speed" {
  set_time_limit(120s)
  tab = struck_in()
  tab.set_frame_rate(10)
  tab.click("Learn Twinkle, Twinkle")
  tab.type("Part", "Phrase 2")
  tab.type("Speed", "50%")
  play(tab, "5")
  tab.click("Hear")
  expect_notes_after(tab, [800, 960, 960, 960, 960, 960, 960])
  expect letters(tab) == "D D C C B B LA" and entry(tab, 7) == "Taorluath to Low A"
  expect tab.is_visible("Twinkle, Twinkle, phrase 2, at 50%") and progress(tab) == "0 of 7"

  tab.click("Listen to Twinkle, Twinkle")
  expect_notes_after(tab, [800, 480])
  wait(23s)
  expect note_count(tab) == 42
  tab.click("Back to yours")
  expect letters(tab) == "D"
}

test "the piper finishes what he began, though the part and the speed are changed" {
  tab = open_tab("/")
  tab.set_frame_rate(10)
  tab.click("Learn Twinkle, Twinkle")
  tab.type("Part", "Phrase 1")
  tab.click("Hear")
  expect becomes_true(5s, () => note_count(tab) == 2)
  tab.type("Part", "Phrase 2")
  tab.type("Speed", "50%")
  expect_notes_after(tab, [480, 480, 480, 480, 480])
  wait(3s)
  expect letters(tab) == "LA LA E E F F E" and heading(tab) == "Twinkle, Twinkle, phrase 1"
  expect strip(tab) == "D D C C B B LA" and progress(tab) == "0 of 7"
}

test "a link's longest note can be heard at half speed" {
  tab = struck_in(address: "/#tune=A1000_B1")
  tab.set_frame_rate(10)
  tab.click("Learn it")
  tab.type("Speed", "50%")
  tab.click("Hear")
  expect_notes_after(tab, [800, 20_000])
}
