import test_tabs { BrowserTab, becomes_true, css, open_tab, wait }
import ./helpers {
  FakeSpeaker, advice, air, entry, letters, lit_key, play, presses_sent, progress, reading, score,
  strip, strip_numbers, struck_in,
}
import ./notes { Press }
import ./speaker { Speaker }

with test_tabs, Speaker = FakeSpeaker {}

fn upcoming(tab: BrowserTab) -> Text { strip_numbers(tab).first_bytes(7) }

test "the guide waits for the right note, and a slip is still played and written" {
  tab = struck_in()
  tab.click("Learn Twinkle, Twinkle")
  expect upcoming(tab) == "2266776" and lit_key(tab) == "Low A"
  play(tab, "229")
  expect upcoming(tab) == "6677655" and lit_key(tab) == "E"
  expect letters(tab) == "LA LA HA" and progress(tab) == "2 of 42"
  tab.click("Leave tune")
  expect lit_key(tab) == "" and tab.is_visible("Firm")
}

test "the tune gives each note its accent" {
  tab = struck_in()
  tab.click("Learn Amazing Grace")
  play(tab, "2575")
  expect entry(tab, 2) == "Throw to D"
    and entry(tab, 3) == "Grace note to F"
    and entry(tab, 4) == "D"
}

test "Shift overrules the tune's accent, and a wrong note has the player's own" {
  tab = struck_in()
  tab.click("Light")
  tab.click("Learn Amazing Grace")
  tab.press("shift+s")
  play(tab, "4")
  expect entry(tab, 1) == "Birl to Low A" and entry(tab, 2) == "C"
}

test "choosing a lesson stops the piper" {
  tab = open_tab("/")
  tab.click("Listen to Ode to Joy")
  wait(1500ms)
  heard = letters(tab)
  tab.click("Learn Ode to Joy")
  wait(1s)
  expect heard != "" and letters(tab) == heard and reading(tab) == "Groaning"
}

test "a lesson keeps its place through a recital, and the key that takes over counts in it" {
  tab = struck_in()
  expect advice(tab) == "Steady! Now play."
  tab.click("Learn Ode to Joy")
  play(tab, "44")
  tab.click("Listen to Twinkle, Twinkle")
  wait(2s)
  expect letters(tab) == "LA LA E" and progress(tab) == "2 of 30"
  play(tab, "5")
  expect letters(tab) == "C C D" and entry(tab, 3) == "Grace note to D"
  expect progress(tab) == "3 of 30"
}

test "notes with no air behind them don't count" {
  tab = open_tab("/")
  tab.click("Learn Twinkle, Twinkle")
  play(tab, "22")
  expect upcoming(tab) == "2266776"
}

test "the score counts the slips, and the notes that were in tune" {
  tab = struck_in()
  tab.click("Learn Ode to Joy")
  play(tab, "4456" + "11" + "65432234433")
  tab.type("Arm", "100")
  wait(500ms)
  play(tab, "445665432234322" + "9")
  expect score(tab) == "You played “Ode to Joy”! 15 of 30 notes were in tune, with 2 slips."
  tab.click("Again")
  expect upcoming(tab) == "4456654"
}

test "a key in the groan is sounded, written in black and counted, until the groan is over" {
  tab = struck_in()
  tab.set_frame_rate(12)
  tab.click("Learn Twinkle, Twinkle")
  if each("stopped", "neglected") == "stopped" { tab.press("escape") }
  expect becomes_true(15s, () => reading(tab) == "Groaning")
  wait(1s)
  play(tab, "2")
  expect reading(tab) == "Groaning" and air(tab) == 0.0
  expect presses_sent() == [Press { note: :low_a, accent: :firm }]
  expect entry(tab, 1) == "Grace note to Low A" and tab.count(css(".unheard")) == 0
  expect upcoming(tab) == "2667765"

  // The next note is right too, but by now there's nothing to hear.
  expect becomes_true(2s, () => reading(tab) == "Silent")
  play(tab, "2")
  expect entry(tab, 2) == "Grace note to Low A, unheard" and tab.count(css(".unheard")) == 1
  expect upcoming(tab) == "2667765"
}

test "a key counts while the pipe is still striking in" {
  tab = open_tab("/")
  tab.click("Learn Twinkle, Twinkle")
  tab.press("space")
  wait(200ms)
  play(tab, "2")
  expect reading(tab) == "Striking in" and entry(tab, 1) == "Grace note to Low A"
  expect upcoming(tab) == "2667765"
}

test "the strip tells the low notes from the high ones" {
  tab = open_tab("/")
  tab.click("Learn Scotland the Brave")
  expect strip(tab).starts_with("E LA LA B C LA C E HA ")
  expect strip_numbers(tab).starts_with("622342469")
}

test "the shortest note in the strip has room for two letters" {
  tab = open_tab("/#tune=G1_A1_g1_a1")
  tab.click("Learn it")
  expect strip(tab) == "LG LA HG HA"
  expect not tab.overflows_horizontally(css(".guide li"))
}
