import test_tabs { css, open_tab, wait }
import ./helpers { FakeSpeaker, arm, is_on_screen, letters, open_phone, score, struck_in }
import ./notes { Note }
import ./speaker { Speaker }

with test_tabs, Speaker = FakeSpeaker {}

const scene = ".scene"

test "dragging moves the arm from where it was, and it stays when let go" {
  tab = open_tab("/")
  width = tab.bounding_box(css(scene)).width
  tab.point_at(css(scene), 100.0, 200.0)
  tab.pointer_down()
  expect arm(tab) == 40
  tab.point_at(css(scene), 100.0 + width * 0.15, 200.0)
  expect arm(tab) == 65
  tab.pointer_up()
  tab.point_at(css(scene), 20.0, 200.0)
  expect arm(tab) == 65
}

test "a drag past the end turns back at once" {
  tab = open_tab("/")
  width = tab.bounding_box(css(scene)).width
  tab.point_at(css(scene), 20.0, 200.0)
  tab.pointer_down()
  tab.point_at(css(scene), width * 0.9, 200.0)
  expect arm(tab) == 100
  tab.point_at(css(scene), width * 0.84, 200.0)
  expect arm(tab) == 90
}

test "one finger can squeeze while another plays, and an interruption ends the drag" {
  tab = open_tab("/")
  tab.finger_down(css(scene), 300.0, 200.0)
  tab.finger_down("Play D", 20.0, 20.0, finger: 2)
  tab.finger_up(finger: 2)
  tab.finger_move(css(scene), 1.0, 200.0)
  expect arm(tab) == 0 and letters(tab) == "D"
  expect tab.count(css(".dragging")) == 1
  tab.cancel_touch()
  expect tab.count(css(".dragging")) == 0
}

test "the piper's face shows how it's going" {
  tab = struck_in()
  expect tab.count(css(".face.content")) == 1 and tab.count(css(".puffed")) == 0
  tab.press("space")
  wait(700ms)
  expect tab.count(css(".face.wincing.puffed")) == 1
  tab.press("escape")
  expect tab.count(css(".face.aghast")) == 1
}

test "the piper's fingers follow the keys" {
  tab = open_tab("/")
  tab.click("Play Low A")

  // Only the bottom little finger stops short of the chanter, which is at 0.
  expect tab.count(css(".scene .finger[d$=' 3'], .scene .finger[d$=' -3']")) == 6
  expect tab.attribute(css(".scene .finger:last-child"), "d") == "M 19 94 H 10"
}

test "a drag goes on from where the arrow keys have left the arm" {
  tab = open_tab("/")
  tab.point_at(css(scene), 100.0, 200.0)
  tab.pointer_down()
  for _ in 0..8 { tab.press("right") }
  tab.point_at(css(scene), 101.0, 200.0)
  expect arm(tab) == 80
}

test "a second finger that brushes the piper doesn't end the first one's drag" {
  tab = open_tab("/")
  tab.finger_down(css(scene), 300.0, 200.0)
  tab.finger_down(css(scene), 100.0, 100.0, finger: 2)
  tab.finger_up(finger: 2)
  tab.finger_move(css(scene), 1.0, 200.0)
  expect arm(tab) == 0
}

type Meddling = nothing | arrow_key | slider | helper | brush | resting_finger

test "whatever else happens during a drag, it moves the arm from where it is by its own length" {
  set_time_limit(120s)
  meddling = each(Meddling.all)
  tab = open_tab("/")
  tab.set_frame_rate(10)
  tab.press("space")
  width = tab.bounding_box(css(scene)).width
  tab.finger_down(css(scene), 100.0, 200.0)
  tab.finger_move(css(scene), 100.0 + width * 0.12, 200.0)
  match meddling {
    :nothing => {}
    :arrow_key => tab.press("left")
    :slider => tab.type("Arm", "10")
    :helper => tab.press_in("Auto arm", "enter")
    :brush | :resting_finger => tab.finger_down(css(scene), 20.0, 100.0, finger: 2)
  }

  if meddling == :brush { tab.finger_up(finger: 2) }
  wait(300ms)
  before = arm(tab)

  // Each step is under half of one on the slider, so they only count if they're added up.
  for step in 1..=5 {
    tab.finger_move(css(scene), 100.0 + width * (0.12 + 0.0024 * F64(step)), 200.0)
  }

  expect arm(tab) == before + 2
}

test "a phone that's held sideways can play without scrolling" {
  set_time_limit(120s)
  (width, height) = each((844, 390), (667, 375))
  tab = open_phone(width, height)
  expect tab.bounding_boxes(css(".key")).all(box => is_on_screen(box, width, height))
  tab.tap("Breathe")
  wait(1s)
  for note in Note.all {
    tab.tap("Play {note.label}")
    expect tab.bounding_boxes(css(".needle, .air")).all(box => is_on_screen(box, width, height))
  }

  expect tab.count(css(".entry:not(.unheard)")) == 9

  // Scrolling takes time. Without it, this tap would be ignored as a double press on high A.
  wait(1s)
  tab.tap("Learn Twinkle, Twinkle")
  boxes = tab.bounding_boxes(css(".guide, .key, .needle, [aria-label=Breathe]"))
  expect boxes.size == 12 and boxes.all(box => is_on_screen(box, width, height))
  expect not tab.overflows_horizontally(css("html"))
}

type Start = new_page | tune_from_list | tune_from_link

test "on any sideways phone, all that playing needs is in sight, apart, and big enough to touch" {
  set_time_limit(120s)

  // The last two are a small phone, and one whose browser has taken some of the height for its bar.
  (width, height) = each((844, 390), (667, 375), (932, 430), (568, 320), (844, 330))
  start = each(Start.all)
  tab = open_phone(
    width,
    height,
    address: if start == :tune_from_link { "/#tune=A9_e9" } else { "/" },
  )
  match start {
    :new_page => {}
    :tune_from_list => tab.tap("Learn Scotland the Brave")
    :tune_from_link => tab.tap("Learn it")
  }

  // Unlike a tap, these keys don't scroll to anything. The first brings up the longest advice.
  for key in ["1", "space"] {
    tab.press(key)
    wait(500ms)
    boxes = tab.bounding_boxes(
      css(".advice, .how, .tuner, .gauge, .buttons button, .accents, .guide, .key")
    )

    expect boxes.size == 19 and boxes.all(box => is_on_screen(box, width, height))
    expect boxes.all(box => boxes.count(other => box.overlaps(other)) == 1)
  }

  piper = tab.bounding_box(css(scene))
  expect is_on_screen(piper, width, height) and piper.width >= 200.0 and piper.height >= 120.0
  expect is_on_screen(tab.bounding_box(css(".needle")), width, height)
  expect tab.bounding_boxes(css(".key")).all(key => key.width >= 44.0 and key.height >= 44.0)
  expect not tab.overflows_horizontally(css("html, .gauges, .tuner p, .key, .panel"))
}

test "desktops, tablets and upright phones keep their tall keys and their column of gauges" {
  (width, height) = each((1280, 800), (1280, 480), (1024, 768), (960, 600), (768, 1024), (390, 844))
  tab = open_tab("/")
  tab.resize(width, height)
  expect tab.bounding_box(css(".tuner")).width == tab.bounding_box(css(".helpers")).width
  expect tab.bounding_boxes(css(".key")).all(key => key.height > 80.0)
}

test "on a phone, all that a run needs stays in sight and in place, and then its verdicts can be reached" {
  set_time_limit(240s)
  (width, height) = each((390, 800), (844, 390), (667, 375), (320, 568), (568, 320))
  tab = open_phone(width, height)
  tab.tap("Auto breath")
  tab.tap("Learn Scotland the Brave")
  tab.type("Part", "Phrase 3")
  tab.type("Speed", "75%")
  tab.scroll_by(css(".controls"), 0.0, 200.0)
  wait(1s)
  expect not is_on_screen(tab.bounding_box(css(".tuner")), width, height)
  tab.tap("Play in time")
  keys = tab.bounding_box(css(".keys"))
  for number in 1..=9 {
    wait(1300ms)
    tab.press("{number}")
    boxes = tab.bounding_boxes(css(".guide > *, .key, .needle, [aria-label=Breathe]"))
    expect boxes.size == 15 and boxes.all(box => is_on_screen(box, width, height))
    expect boxes.all(box => boxes.count(other => box.overlaps(other)) == 1)
    expect tab.bounding_box(css(".keys")) == keys and not tab.overflows_horizontally(css("html"))
  }

  wait(1s)
  boxes =
    tab.bounding_boxes(css(".guide > *, .keys, .controls :is(label, button), .verdicts li, .sheet"))
  expect boxes.size == 22 and boxes.all(box => boxes.count(other => box.overlaps(other)) == 1)
  expect is_on_screen(tab.bounding_box(css(".score")), width, height)
  expect not tab.overflows_horizontally(css("html, .verdicts, .verdicts li"))
}

test "Again brings the keys back into sight on a short phone, and a tap is timed as a key is" {
  tab = open_phone(320, 568, address: "/#tune=A50")
  tab.tap("Learn it")
  wait(1s)
  tab.tap("Play in time")
  wait(4s)
  tab.scroll_by(css(".guide"), 0.0, -1_000.0)
  wait(1s)
  expect not is_on_screen(tab.bounding_box(css(".keys")), 320, 568)
  tab.tap("Again")
  wait(2550ms)
  expect tab.bounding_boxes(css(".key, .needle")).all(box => is_on_screen(box, 320, 568))
  tab.tap("Play Low A")
  wait(1s)
  expect score(tab).starts_with("1 of 1 on time")
}
