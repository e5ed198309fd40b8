import test_tabs { css, wait }
import ./helpers {
  FakeSpeaker, advice, arm, entry, heard, held_key, held_steady, letters, play, reading, struck_in,
  tally,
}
import ./speaker { Speaker }

with test_tabs, Speaker = FakeSpeaker {}

test "README.md's example goes as it says" {
  tab = held_steady()
  expect advice(tab) == "Steady! Now play." and heard() == "E"
  play(tab, "2266")
  expect heard() == "E HG LA HG LA HG E HG E" and letters(tab) == "LA LA E E"
  expect tally(tab) == "4 notes pressed, 4 grace notes added"
  tab.click(css("#entry-1"))
  expect tab.texts(css("h3")) == ["Grace note to Low A"]
  expect tab.texts(css(".steps button")) == ["Low A", "High G", "Low A"]
  tab.click("Remove ornaments")
  expect tally(tab) == "4 notes, exactly as pressed" and tab.count(css(".graces")) == 0
  tab.press("escape")
  expect reading(tab) == "Groaning"
  wait(2s)
  expect reading(tab) == "Silent"
}

test "the number keys, the home row and the keys on the screen all play" {
  tab = struck_in()
  play(tab, "123456789")
  for key in "asdfghjkl".chars { tab.press("{key}") }
  tab.click("Play D")
  tab.press_in("Play Low G", "enter")
  expect letters(tab) == "LG LA B C D E F HG HA ".repeat(2) + "D LG"
  expect held_key(tab) == "Low G"
}

test "a held key is one note, and the browser's shortcuts aren't notes" {
  tab = struck_in()
  tab.key_down("3")
  tab.key_repeat("3")
  tab.key_up("3")
  tab.press("ctrl+1")
  tab.press("0")
  expect letters(tab) == "B"
}

test "a key with Alt or Meta neither plays nor moves the arm" {
  tab = struck_in()
  for key in ["alt+1", "meta+2", "alt+right"] { tab.press(key) }
  expect letters(tab) == "" and arm(tab) == 40
}

test "the ornament follows the chosen accent, and Shift makes it heavy" {
  tab = struck_in()
  play(tab, "3")
  tab.click("Light")
  play(tab, "44")
  tab.press("shift+g")
  expect entry(tab, 1) == "Grace note to B"
  expect entry(tab, 2) == "C"
  expect entry(tab, 3) == "Strike to C"
  expect entry(tab, 4) == "Throw to D"
  expect tally(tab) == "4 notes pressed, 5 grace notes added"
}
