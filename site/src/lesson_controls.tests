import test_tabs { css, open_tab }
import ./helpers { FakeSpeaker, letters, play, progress, strip, struck_in }
import ./speaker { Speaker }

with test_tabs, Speaker = FakeSpeaker {}

test "a lesson on one phrase waits for just its notes, and Again stays on it" {
  tab = struck_in()
  tab.click("Learn Amazing Grace")
  tab.type("Part", "Phrase 2")
  expect progress(tab) == "0 of 7" and strip(tab) == "LA D F D F E HA"
  play(tab, "25758769")
  expect tab.texts(css(".score"))
    == ["You played phrase 2 of “Amazing Grace”! 7 of 7 notes were in tune, with 1 slip."]
  tab.click("Again")
  expect tab.value("Part") == "2" and strip(tab) == "LA D F D F E HA"
}

test "a link of 17 notes has phrases of 8, 8 and 1" {
  tab = open_tab("/#tune={"A9_".repeat(8)}{"B9_".repeat(8)}c9")
  tab.click("Learn it")
  expect tab.count(css("label:first-child option")) == 4
  for (part, notes) in [
    ("Phrase 1", "LA ".repeat(8)),
    ("Phrase 2", "B ".repeat(8)),
    ("Phrase 3", "C"),
  ] {
    tab.type("Part", part)
    expect strip(tab) == notes.trim()
  }
}

test "choosing a part restarts the lesson, and Learn begins with the whole tune" {
  tab = struck_in()
  tab.click("Learn Ode to Joy")
  play(tab, "44")
  tab.type("Part", "Phrase 1")
  expect progress(tab) == "0 of 8"

  // The keys still play while the choice has the focus.
  tab.press_in("Part", "4")
  expect progress(tab) == "1 of 8" and letters(tab) == "C C C"
  if each(true, false) { tab.type("Part", "Whole tune") } else { tab.click("Learn Ode to Joy") }
  expect progress(tab) == "0 of 30" and tab.value("Part") == "0"
}
