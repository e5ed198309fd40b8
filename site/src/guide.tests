import test_tabs { BrowserTab, css, open_tab, wait }
import ./helpers { FakeSpeaker, entry, letters, play, struck_in }
import ./speaker { Speaker }

with test_tabs, Speaker = FakeSpeaker {}

fn upcoming(tab: BrowserTab) -> Text { tab.texts(css(".guide li b")).join("").first_bytes(7) }

fn wanted_key(tab: BrowserTab) -> List<Text> { tab.texts(css(".key.wanted .name")) }

test "the guide waits for the right note, and a slip is still played and written" {
  tab = struck_in()
  tab.click("Learn Twinkle, Twinkle")
  expect upcoming(tab) == "2266776" and wanted_key(tab) == ["Low A"]
  play(tab, "229")
  expect upcoming(tab) == "6677655" and wanted_key(tab) == ["E"]
  expect letters(tab) == "AAA" and tab.has_text(css(".progress"), "2 of 42")
  tab.click("Leave tune")
  expect wanted_key(tab) == [] and tab.is_visible("Firm")
}

test "the tune gives each note its accent" {
  tab = struck_in()
  tab.click("Learn Amazing Grace")
  play(tab, "2575")
  expect entry(tab, 2) == "Throw to D"
    and entry(tab, 3) == "Grace note to F"
    and entry(tab, 4) == "D"
}

test "notes with no air behind them don't count" {
  tab = open_tab("/")
  tab.click("Learn Twinkle, Twinkle")
  play(tab, "22")
  expect upcoming(tab) == "2266776"
}

test "the score counts the slips, and the notes that were in tune" {
  tab = struck_in()
  tab.click("Learn Ode to Joy")
  play(tab, "4456" + "11" + "65432234433")
  tab.type("Arm", "100")
  wait(500ms)
  play(tab, "445665432234322" + "9")
  expect tab.texts(css(".score"))
    == ["You played “Ode to Joy”! 15 of 30 notes were in tune, with 2 slips."]
  tab.click("Again")
  expect upcoming(tab) == "4456654"
}
