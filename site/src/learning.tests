import test_tabs { becomes_true, css, open_tab, wait }
import ./helpers {
  FakeSpeaker, advice, air, entry, letters, play, presses_sent, progress, reading, strip_numbers,
  struck_in,
}
import ./notes { Press }
import ./speaker { Speaker }

with test_tabs, Speaker = FakeSpeaker {}

test "the tune gives each note its accent" {
  tab = struck_in()
  tab.click("Learn Amazing Grace")
  play(tab, "2575")
  expect entry(tab, 2) == "Throw to D"
    and entry(tab, 3) == "Grace note to F"
    and entry(tab, 4) == "D"
}

test "Shift overrules the tune's accent, and a wrong note has the player's own" {
  tab = struck_in()
  tab.click("Light")
  tab.click("Learn Amazing Grace")
  tab.press("shift+s")
  play(tab, "4")
  expect entry(tab, 1) == "Birl to Low A" and entry(tab, 2) == "C"
}

test "choosing a lesson stops the piper" {
  tab = open_tab("/")
  tab.click("Listen to Ode to Joy")
  wait(1500ms)
  heard = letters(tab)
  tab.click("Learn Ode to Joy")
  wait(1s)
  expect heard != "" and letters(tab) == heard and reading(tab) == "Groaning"
}

test "Again stops the piper too" {
  tab = struck_in(address: "/#tune=A50")
  tab.click("Learn it")
  play(tab, "2")
  tab.click("Listen to Ode to Joy")
  wait(1500ms)
  tab.click("Again")
  wait(1s)
  expect letters(tab) == "C C" and reading(tab) == "Groaning" and progress(tab) == "0 of 1"
}

test "a lesson keeps its place through a recital, and the key that takes over counts in it" {
  tab = struck_in()
  expect advice(tab) == "Steady! Now play."
  tab.click("Learn Ode to Joy")
  play(tab, "44")
  tab.click("Listen to Twinkle, Twinkle")
  wait(2s)
  expect letters(tab) == "LA LA E" and progress(tab) == "2 of 30"
  play(tab, "5")
  expect letters(tab) == "C C D" and entry(tab, 3) == "Grace note to D"
  expect progress(tab) == "3 of 30"
}

test "notes with no air behind them don't count" {
  tab = open_tab("/")
  tab.click("Learn Twinkle, Twinkle")
  play(tab, "22")
  expect strip_numbers(tab).starts_with("2266776")
}

test "a key in the groan is sounded, written in black and counted, until the groan is over" {
  tab = struck_in()
  tab.set_frame_rate(12)
  tab.click("Learn Twinkle, Twinkle")
  if each("stopped", "neglected") == "stopped" { tab.press("escape") }
  expect becomes_true(15s, () => reading(tab) == "Groaning")
  wait(1s)
  play(tab, "2")
  expect reading(tab) == "Groaning" and air(tab) == 0.0
  expect presses_sent() == [Press { note: :low_a, accent: :firm }]
  expect entry(tab, 1) == "Grace note to Low A" and tab.count(css(".unheard")) == 0
  expect strip_numbers(tab).starts_with("2667765")

  // The next note is right too, but by now there's nothing to hear.
  expect becomes_true(2s, () => reading(tab) == "Silent")
  play(tab, "2")
  expect entry(tab, 2) == "Grace note to Low A, unheard" and tab.count(css(".unheard")) == 1
  expect strip_numbers(tab).starts_with("2667765")
}

test "a key counts while the pipe is still striking in" {
  tab = open_tab("/")
  tab.click("Learn Twinkle, Twinkle")
  tab.press("space")
  wait(200ms)
  play(tab, "2")
  expect reading(tab) == "Striking in" and entry(tab, 1) == "Grace note to Low A"
  expect strip_numbers(tab).starts_with("2667765")
}
