import test_tabs { css, open_tab, wait }
import ./helpers { FakeSpeaker, entry, letters, play, struck_in }
import ./speaker { Speaker }

with test_tabs, Speaker = FakeSpeaker {}

test "removing the ornaments leaves what was pressed, and they can be put back" {
  tab = struck_in()
  tab.click("Heavy")
  play(tab, "2266")
  expect tab.count(css(".graces")) == 4
  tab.click("Remove ornaments")
  expect tab.count(css(".graces")) == 0 and letters(tab) == "LA LA E E"
  expect helpers.tally(tab) == "4 notes, exactly as pressed"
  tab.click("Restore ornaments")
  expect tab.count(css(".graces")) == 4
}

test "a long transcript draws its newest notes, and the rest when they're asked for" {
  set_time_limit(120s)
  tab = open_tab("/")
  play(tab, "12" + "3456".repeat(38))
  wait(5s)
  expect letters(tab) == "D E" + " B C D E".repeat(37)
  tab.click("4 earlier")
  expect letters(tab) == "LG LA" + " B C D E".repeat(38)
}

test "a repeat is still ornamented across a cleared transcript" {
  tab = struck_in()
  expect tab.is_disabled("Clear")
  tab.click("Light")
  play(tab, "4")
  tab.click("Clear")
  expect letters(tab) == ""
  play(tab, "4")
  expect entry(tab, 1) == "Strike to C"
}
