import test_tabs { BrowserTab, css, wait }
import ./helpers {
  FakeSpeaker, advice, air, arm, helpers_on, letters, open_phone, reading, tap, touch,
}
import ./speaker { Speaker }

with test_tabs, Speaker = FakeSpeaker {}

fn accents_on(tab: BrowserTab) -> List<Text> { tab.texts(css(".accents [aria-pressed=true]")) }

test "while one finger stays on the piper, another can breathe, choose and stop" {
  set_time_limit(120s)
  size = each((844, 390), (390, 800))
  tab = open_phone(size.0, size.1)
  tap(tab, "Breathe")
  wait(3s)
  touch(tab, css(".scene"))
  for _ in 0..6 {
    tap(tab, "Breathe", finger: 2)
    wait(1300ms)
    expect air(tab) > 85.0 and advice(tab) != "The bag's running low. Breathe!"
  }

  for label in ["Heavy", "Auto breath", "Stop"] { tap(tab, label, finger: 2) }
  expect accents_on(tab) == ["Heavy"]
    and helpers_on(tab) == ["Auto breath"]
    and reading(tab) == "Groaning"
  wait(3s)
  expect reading(tab) == "Silent"
}

test "taps that overlap a key's each count once, and a swipe from Stop only scrolls" {
  set_time_limit(120s)
  tab = open_phone(844, 390)
  tap(tab, "Breathe")
  wait(4s)
  before = air(tab)
  touch(tab, "Breathe")
  tap(tab, "Play D", finger: 2)
  tab.finger_up()
  wait(500ms)
  expect air(tab) > before and letters(tab) == "D"

  touch(tab, "Play Low A")
  tap(tab, "Auto arm", finger: 2)
  expect helpers_on(tab) == ["Auto arm"]
  tab.finger_up()
  wait(1s)
  expect helpers_on(tab) == ["Auto arm"] and letters(tab) == "D LA"

  top = tab.bounding_box("Stop").y
  touch(tab, "Stop")
  tab.finger_move("Stop", 50.0, -60.0)
  tab.finger_up()
  expect tab.bounding_box("Stop").y < top - 30.0 and reading(tab) == "In tune"
}

// All that a key, an accent or a control of the bag can change.
data Worked {
  breaths: Int,
  is_stopped: Bool,
  turned_on: List<Text>,
  is_squeezing_hard: Bool,
  letters: Text,
}

// Each breath wakes the speaker.
fn worked(tab: BrowserTab) -> Worked {
  Worked {
    breaths: Speaker.wakes,
    is_stopped: tab.is_disabled("Stop"),
    turned_on: helpers_on(tab) + accents_on(tab),
    is_squeezing_hard: arm(tab) > 75,
    letters: letters(tab),
  }
}

type OtherFinger =
  | lifted
  | on_piper
  | dragging_piper
  | on_key
  | on_page
  | has_scrolled
  | taps_meanwhile
  | wanders_meanwhile

fn place(tab: BrowserTab, other: OtherFinger) {
  match other {
    :lifted | :taps_meanwhile => {}
    :on_piper | :dragging_piper => touch(tab, css(".scene"), finger: 2)
    :on_key => touch(tab, "Play Low A", finger: 2)
    :on_page | :has_scrolled | :wanders_meanwhile => touch(tab, css(".paper"), finger: 2)
  }

  if other == :dragging_piper { tab.finger_move(css(".scene"), 70.0, 100.0, finger: 2) }
  if other == :has_scrolled { tab.finger_move(css(".paper"), 187.0, 20.0, finger: 2) }
}

fn tap_beside(tab: BrowserTab, other: OtherFinger, label: Str) {
  touch(tab, label, across: 0.85)
  if other == :taps_meanwhile { tap(tab, css(".scene"), finger: 2) }
  if other == :wanders_meanwhile {
    for y in [110.0, 68.0] { tab.finger_move(css(".paper"), 187.0, y, finger: 2) }
  }

  tab.finger_up()
}

test "whatever another finger does, a tap works its own control once, and nothing else" {
  set_time_limit(120s)
  other = each(OtherFinger.all)
  tab = open_phone(390, 800)
  place(tab, other)
  var wanted = worked(tab)
  for label in [
    "Breathe", "Heavy", "Light", "Firm", "Auto breath", "Play D", "Arm", "Auto arm", "Stop",
  ] {
    tap_beside(tab, other, label)
    wait(100ms)
    match label {
      "Breathe" => wanted = Worked { ..wanted, breaths: wanted.breaths + 1, is_stopped: false }
      "Stop" => wanted.is_stopped = true
      "Arm" => wanted.is_squeezing_hard = true
      "Play D" => wanted.letters = "{wanted.letters} D".trim()
      "Auto breath" => wanted.turned_on = ["Auto breath", "Firm"]
      "Auto arm" => {
        wanted.turned_on = ["Auto breath", "Auto arm", "Firm"]
        wanted.is_squeezing_hard = false
      }
      else => wanted.turned_on = [label]
    }

    expect (label, worked(tab)) == (label, wanted)
  }
}

test "whatever another finger does, a swipe presses no button, even if it ends where it began" {
  set_time_limit(120s)
  other = each(OtherFinger.lifted, :on_piper, :on_page, :has_scrolled)
  tab = open_phone(390, 800)
  tab.tap("Breathe")
  for label in ["Breathe", "Stop", "Auto breath", "Auto arm", "Light", "Heavy"] {
    place(tab, other)
    before = worked(tab)
    tab.finger_down(label, 20.0, 20.0)
    tab.finger_move(label, 20.0, -30.0)
    wait(300ms)
    tab.finger_move(label, 20.0, 20.0)
    tab.finger_up()
    if other != :lifted { tab.finger_up(finger: 2) }
    expect (label, worked(tab)) == (label, before)
    tab.scroll_by(css(".keys"), 0.0, -1_000.0)
  }
}
