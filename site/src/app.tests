import test_tabs { css, open_blank_tab, open_tab, wait }
import ./helpers { FakeSpeaker, arm, entry, held_key, letters, play, struck_in, tally }
import ./speaker { Speaker }

with test_tabs, Speaker = FakeSpeaker {}

test "the number keys, the home row and the keys on the screen all play" {
  tab = struck_in()
  play(tab, "123456789")
  for key in "asdfghjkl".chars { tab.press("{key}") }
  tab.click("Play D")
  tab.press_in("Play Low G", "enter")
  expect letters(tab) == "LG LA B C D E F HG HA ".repeat(2) + "D LG"
  expect held_key(tab) == "Low G"
}

test "a held key is one note, and the browser's shortcuts aren't notes" {
  tab = struck_in()
  tab.key_down("3")
  tab.key_repeat("3")
  tab.key_up("3")
  tab.press("ctrl+1")
  tab.press("0")
  expect letters(tab) == "B"
}

test "a key with Alt or Meta neither plays nor moves the arm" {
  tab = struck_in()
  for key in ["alt+1", "meta+2", "alt+right"] { tab.press(key) }
  expect letters(tab) == "" and arm(tab) == 40
}

test "the ornament follows the chosen accent, and Shift makes it heavy" {
  tab = struck_in()
  play(tab, "3")
  tab.click("Light")
  play(tab, "44")
  tab.press("shift+g")
  expect entry(tab, 1) == "Grace note to B"
  expect entry(tab, 2) == "C"
  expect entry(tab, 3) == "Strike to C"
  expect entry(tab, 4) == "Throw to D"
  expect tally(tab) == "4 notes pressed, 5 grace notes added"
}

test "notes are drawn on their own lines and spaces" {
  tab = struck_in()
  tab.click("Heavy")
  play(tab, "4")

  // The staff's lines are at 40 for F down to 80 for the E below. This is high G, C, D and then C.
  heads = [1, 2, 3].map(n => tab.attribute(css(".graces ellipse:nth-of-type({n})"), "cy") else "")
  expect heads == ["35", "55", "50"]
  expect tab.attribute(css(".melody ellipse"), "cy") == "55"
}

test "the scale climbs the staff, and only high A needs a ledger line" {
  tab = open_tab("/")
  play(tab, "123456789")
  heads = List.filled_by(9, i => tab.attribute(css("#entry-{i} .melody ellipse"), "cy") else "")
  expect heads == ["70", "65", "60", "55", "50", "45", "40", "35", "30"]

  // Each note has a stem, and the last has a line through its head as well.
  strokes = List.filled_by(9, i => tab.count(css("#entry-{i} .melody path")))
  expect strokes == [1, 1, 1, 1, 1, 1, 1, 1, 2]
}

test "Shift makes a click heavy too" {
  tab = struck_in()
  tab.key_down("shift")
  tab.click("Play D")
  expect entry(tab, 1) == "Throw to D"
}

test "removing the ornaments leaves what was pressed, and they can be put back" {
  tab = struck_in()
  tab.click("Heavy")
  play(tab, "2266")
  expect tab.count(css(".graces")) == 4
  tab.click("Remove ornaments")
  expect tab.count(css(".graces")) == 0 and letters(tab) == "LA LA E E"
  expect tally(tab) == "4 notes, exactly as pressed"
  tab.click("Restore ornaments")
  expect tab.count(css(".graces")) == 4
}

test "a repeat is still ornamented across a cleared transcript" {
  tab = struck_in()
  expect tab.is_disabled("Clear")
  tab.click("Light")
  play(tab, "4")
  tab.click("Clear")
  expect letters(tab) == ""
  play(tab, "4")
  expect entry(tab, 1) == "Strike to C"
}

test "each key shows its fingering" {
  tab = struck_in()
  open_holes = List.filled_by(9, i => tab.count(css(".key:nth-child({i + 1}) .open")))
  expect open_holes == [0, 1, 2, 2, 3, 2, 3, 4, 4]
}

test "an ornament flickers on the keys of its own notes, and drifts up from the chanter" {
  tab = struck_in()
  play(tab, "4")
  tab.press("shift+s")

  // A taorluath is low G, D, low G and E.
  flicks = List.filled_by(9, i => tab.count(css(".key:nth-child({i + 1}) .flick")))
  expect flicks == [2, 0, 0, 0, 1, 1, 0, 0, 0]
  expect tab.count(css(".notes")) == 2 and tab.count(css(".notes circle")) == 5
}

test "a long transcript draws its newest notes, and the rest when they're asked for" {
  set_time_limit(120s)
  tab = open_tab("/")
  play(tab, "12" + "3456".repeat(38))
  wait(5s)
  expect letters(tab) == "D E" + " B C D E".repeat(37)
  tab.click("4 earlier")
  expect letters(tab) == "LG LA" + " B C D E".repeat(38)
}

test "it fits a phone, and a tap is one note" {
  tab = open_blank_tab()
  tab.add_touch_screen()
  tab.resize(360, 740)
  tab.visit("/")
  tab.tap("Learn Scotland the Brave")
  for _ in 0..2 { tab.tap("Play Low A") }
  expect letters(tab) == "LA LA"
  expect not tab.overflows_horizontally(css("html, .gauges, .keys, .panel"))
}

test "the staff's lines join up from the clef to the end" {
  tab = open_tab("/")
  play(tab, "29")
  tops = tab.bounding_boxes(css(".paper svg")).map(box => box.y)
  expect tops.size == 4 and tops.all(top => top == tops[0])
}
