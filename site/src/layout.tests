// How the whole page fits windows of each size.
import test_tabs { BoundingBox, BrowserTab, css, open_blank_tab, open_tab, wait }
import ./helpers { FakeSpeaker, letters, open_phone, score }
import ./notes { Note }
import ./speaker { Speaker }

with test_tabs, Speaker = FakeSpeaker {}

fn is_on_screen(box: BoundingBox, width: Int, height: Int) -> Bool {
  0.0 <= box.x <= F64(width) - box.width and 0.0 <= box.y <= F64(height) - box.height
}

test "it fits a phone, and a tap is one note" {
  tab = open_blank_tab()
  tab.add_touch_screen()
  tab.resize(360, 740)
  tab.visit("/")
  tab.tap("Learn Scotland the Brave")
  for _ in 0..2 { tab.tap("Play Low A") }
  expect letters(tab) == "LA LA"
  expect not tab.overflows_horizontally(css("html, .gauges, .keys, .panel"))
}

test "a phone that's held sideways can play without scrolling" {
  set_time_limit(120s)
  (width, height) = each((844, 390), (667, 375))
  tab = open_phone(width, height)
  expect tab.bounding_boxes(css(".key")).all(box => is_on_screen(box, width, height))
  tab.tap("Breathe")
  wait(1s)
  for note in Note.all {
    tab.tap("Play {note.label}")
    expect tab.bounding_boxes(css(".needle, .air")).all(box => is_on_screen(box, width, height))
  }

  expect tab.count(css(".entry:not(.unheard)")) == 9

  // Scrolling takes time. Without it, this tap would be ignored as a double press on high A.
  wait(1s)
  tab.tap("Learn Twinkle, Twinkle")
  boxes = tab.bounding_boxes(css(".guide, .key, .needle, [aria-label=Breathe]"))
  expect boxes.size == 12 and boxes.all(box => is_on_screen(box, width, height))
  expect not tab.overflows_horizontally(css("html"))
}

type Start = new_page | tune_from_list | tune_from_link

test "on any sideways phone, all that playing needs is in sight, apart, and big enough to touch" {
  set_time_limit(120s)

  // The last two are a small phone, and one whose browser has taken some of the height for its bar.
  (width, height) = each((844, 390), (667, 375), (932, 430), (568, 320), (844, 330))
  start = each(Start.all)
  tab = open_phone(
    width,
    height,
    address: if start == :tune_from_link { "/#tune=A9_e9" } else { "/" },
  )
  match start {
    :new_page => {}
    :tune_from_list => tab.tap("Learn Scotland the Brave")
    :tune_from_link => tab.tap("Learn it")
  }

  // Unlike a tap, these keys don't scroll to anything. The first brings up the longest advice.
  for key in ["1", "space"] {
    tab.press(key)
    wait(500ms)
    boxes = tab.bounding_boxes(
      css(".advice, .how, .tuner, .gauge, .buttons button, .accents, .guide, .key")
    )

    expect boxes.size == 19 and boxes.all(box => is_on_screen(box, width, height))
    expect boxes.all(box => boxes.count(other => box.overlaps(other)) == 1)
  }

  piper = tab.bounding_box(css(".scene"))
  expect is_on_screen(piper, width, height) and piper.width >= 200.0 and piper.height >= 120.0
  expect is_on_screen(tab.bounding_box(css(".needle")), width, height)
  expect tab.bounding_boxes(css(".key")).all(key => key.width >= 44.0 and key.height >= 44.0)
  expect not tab.overflows_horizontally(css("html, .gauges, .tuner p, .key, .panel"))
}

test "desktops, tablets and upright phones keep their tall keys and their column of gauges" {
  (width, height) = each((1280, 800), (1280, 480), (1024, 768), (960, 600), (768, 1024), (390, 844))
  tab = open_tab("/")
  tab.resize(width, height)
  expect tab.bounding_box(css(".tuner")).width == tab.bounding_box(css(".helpers")).width
  expect tab.bounding_boxes(css(".key")).all(key => key.height > 80.0)
}

test "on a phone, all that a run needs stays in sight and in place, and then its verdicts can be reached" {
  set_time_limit(240s)
  (width, height) = each((390, 800), (844, 390), (667, 375), (320, 568), (568, 320))
  tab = open_phone(width, height)
  tab.tap("Auto breath")
  tab.tap("Learn Scotland the Brave")
  tab.type("Part", "Phrase 3")
  tab.type("Speed", "75%")
  tab.scroll_by(css(".controls"), 0.0, 200.0)
  wait(1s)
  expect not is_on_screen(tab.bounding_box(css(".tuner")), width, height)
  tab.tap("Play in time")
  keys = tab.bounding_box(css(".keys"))
  for number in 1..=9 {
    wait(1300ms)
    tab.press("{number}")
    boxes = tab.bounding_boxes(css(".guide > *, .key, .needle, [aria-label=Breathe]"))
    expect boxes.size == 15 and boxes.all(box => is_on_screen(box, width, height))
    expect boxes.all(box => boxes.count(other => box.overlaps(other)) == 1)
    expect tab.bounding_box(css(".keys")) == keys and not tab.overflows_horizontally(css("html"))
  }

  wait(1s)
  boxes =
    tab.bounding_boxes(css(".guide > *, .keys, .controls :is(label, button), .verdicts li, .sheet"))
  expect boxes.size == 22 and boxes.all(box => boxes.count(other => box.overlaps(other)) == 1)
  expect is_on_screen(tab.bounding_box(css(".score")), width, height)
  expect not tab.overflows_horizontally(css("html, .verdicts, .verdicts li"))
}

test "Again brings the keys back into sight on a short phone, and a tap is timed as a key is" {
  tab = open_phone(320, 568, address: "/#tune=A50")
  tab.tap("Learn it")
  wait(1s)
  tab.tap("Play in time")
  wait(4s)
  tab.scroll_by(css(".guide"), 0.0, -1_000.0)
  wait(1s)
  expect not is_on_screen(tab.bounding_box(css(".keys")), 320, 568)
  tab.tap("Again")
  wait(2550ms)
  expect tab.bounding_boxes(css(".key, .needle")).all(box => is_on_screen(box, 320, 568))
  tab.tap("Play Low A")
  wait(1s)
  expect score(tab).starts_with("1 of 1 on time")
}

// A test's finger scrolls the page to get at something that's covered, as a player's wouldn't.
fn tap_keys_from_the_top(tab: BrowserTab, notes: [Note]) {
  tab.scroll_by(css(".keys"), 0.0, -1_000.0)
  wait(1s)
  keys = tab.bounding_box(css(".keys"))
  for note in notes {
    tab.tap("Play {note.label}")
    expect tab.bounding_box(css(".keys")) == keys
  }
}

test "on a sideways phone, the keys all play while Clear's or Share's notice is up" {
  set_time_limit(120s)
  (width, height) = each((667, 375), (568, 320), (844, 390))
  tab = open_phone(width, height)
  tap_keys_from_the_top(tab, [:low_a, :c, :d])
  wait(1s)
  tab.tap("Clear")
  wait(1s)
  expect is_on_screen(tab.bounding_box("Undo"), width, height)
  tap_keys_from_the_top(tab, [:low_a, :c, :d, :e, :f, :high_g, :high_a])
  expect letters(tab) == "LA C D E F HG HA"
  wait(1s)
  tab.tap("Undo")
  expect letters(tab) == "LA C D LA C D E F HG HA"
  wait(1s)
  tab.tap("Share")
  tap_keys_from_the_top(tab, Note.all)
  expect tab.is_visible("Copied a link to your tune.")
  expect letters(tab) == "LA C D LA C D E F HG HA LG LA B C D E F HG HA"
}
