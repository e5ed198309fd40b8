import test_tabs { BrowserTab, css, open_tab, wait }
import ./helpers { FakeSpeaker, entry, is_on_screen, letters, open_phone, play, struck_in }
import ./notes { Note }
import ./speaker { Speaker }

with test_tabs, Speaker = FakeSpeaker {}

// A test's finger scrolls the page to get at something that's covered, as a player's wouldn't.
fn tap_keys_from_the_top(tab: BrowserTab, notes: [Note]) {
  tab.scroll_by(css(".keys"), 0.0, -1_000.0)
  wait(1s)
  keys = tab.bounding_box(css(".keys"))
  for note in notes {
    tab.tap("Play {note.label}")
    expect tab.bounding_box(css(".keys")) == keys
  }
}

test "on a sideways phone, the keys all play while Clear's or Share's notice is up" {
  set_time_limit(120s)
  (width, height) = each((667, 375), (568, 320), (844, 390))
  tab = open_phone(width, height)
  tap_keys_from_the_top(tab, [:low_a, :c, :d])
  wait(1s)
  tab.tap("Clear")
  wait(1s)
  expect is_on_screen(tab.bounding_box("Undo"), width, height)
  tap_keys_from_the_top(tab, [:low_a, :c, :d, :e, :f, :high_g, :high_a])
  expect letters(tab) == "LA C D E F HG HA"
  wait(1s)
  tab.tap("Undo")
  expect letters(tab) == "LA C D LA C D E F HG HA"
  wait(1s)
  tab.tap("Share")
  tap_keys_from_the_top(tab, Note.all)
  expect tab.is_visible("Copied a link to your tune.")
  expect letters(tab) == "LA C D LA C D E F HG HA LG LA B C D E F HG HA"
}

test "removing the ornaments leaves what was pressed, and they can be put back" {
  tab = struck_in()
  tab.click("Heavy")
  play(tab, "2266")
  expect tab.count(css(".graces")) == 4
  tab.click("Remove ornaments")
  expect tab.count(css(".graces")) == 0 and letters(tab) == "LA LA E E"
  expect helpers.tally(tab) == "4 notes, exactly as pressed"
  tab.click("Restore ornaments")
  expect tab.count(css(".graces")) == 4
}

test "a long transcript draws its newest notes, and the rest when they're asked for" {
  set_time_limit(120s)
  tab = open_tab("/")
  play(tab, "12" + "3456".repeat(38))
  wait(5s)
  expect letters(tab) == "D E" + " B C D E".repeat(37)
  tab.click("4 earlier")
  expect letters(tab) == "LG LA" + " B C D E".repeat(38)
}

test "a repeat is still ornamented across a cleared transcript" {
  tab = struck_in()
  expect tab.is_disabled("Clear")
  tab.click("Light")
  play(tab, "4")
  tab.click("Clear")
  expect letters(tab) == ""
  play(tab, "4")
  expect entry(tab, 1) == "Strike to C"
}
