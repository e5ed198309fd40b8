import test_tabs { css, open_tab, wait }
import ./helpers {
  FakeSpeaker, letters, lit_key, play, progress, score, strip, strip_numbers, struck_in,
}
import ./speaker { Speaker }

with test_tabs, Speaker = FakeSpeaker {}

test "the guide waits for the right note, and a slip is still played and written" {
  tab = struck_in()
  tab.click("Learn Twinkle, Twinkle")
  expect strip_numbers(tab).starts_with("2266776") and lit_key(tab) == "Low A"
  play(tab, "229")
  expect strip_numbers(tab).starts_with("6677655") and lit_key(tab) == "E"
  expect letters(tab) == "LA LA HA" and progress(tab) == "2 of 42"
  tab.click("Leave tune")
  expect lit_key(tab) == "" and tab.is_visible("Firm")
}

test "the score counts the slips, and the notes that were in tune" {
  tab = struck_in()
  tab.click("Learn Ode to Joy")
  play(tab, "4456" + "11" + "65432234433")
  tab.type("Arm", "100")
  wait(500ms)
  play(tab, "445665432234322" + "9")
  expect score(tab) == "You played “Ode to Joy”! 15 of 30 notes were in tune, with 2 slips."
  tab.click("Again")
  expect strip_numbers(tab).starts_with("4456654")
}

test "the strip tells the low notes from the high ones" {
  tab = open_tab("/")
  tab.click("Learn Scotland the Brave")
  expect strip(tab).starts_with("E LA LA B C LA C E HA ")
  expect strip_numbers(tab).starts_with("622342469")
}

test "the shortest note in the strip has room for two letters" {
  tab = open_tab("/#tune=G1_A1_g1_a1")
  tab.click("Learn it")
  expect strip(tab) == "LG LA HG HA"
  expect not tab.overflows_horizontally(css(".guide li"))
}
