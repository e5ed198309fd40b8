import test_tabs { becomes_true, css, open_tab, wait }
import ./helpers {
  FakeSpeaker, advice, air, arm, entry, helpers_on, letters, number_in, play, reading, struck_in,
}
import ./speaker { Speaker }

with test_tabs, Speaker = FakeSpeaker {}

test "a neglected bag runs low, groans and falls silent" {
  tab = struck_in()
  tab.set_frame_rate(12)
  expect 75.0 < air(tab) < 85.0
  expect becomes_true(8s, () => advice(tab) == "The bag's running low. Breathe!")
  expect air(tab) == 40.0
  expect becomes_true(8s, () => reading(tab) == "Groaning")
  expect air(tab) == 0.0 and advice(tab) == "The bag's empty. Urrrrgh…"
  wait(2s)
  expect reading(tab) == "Silent" and advice(tab) == "Take a breath to fill the bag."
}

test "a breath tops the bag up by about a third" {
  tab = struck_in()
  wait(5s)
  before = air(tab)
  tab.click("Breathe")
  wait(950ms)
  expect 33.0 < air(tab) - before < 39.0
}

test "a note with no air behind it is still written down, and the page says why it was silent" {
  tab = open_tab("/")
  play(tab, "3")
  expect entry(tab, 1) == "Grace note to B, unheard" and tab.count(css(".unheard")) == 1
  expect advice(tab) == "No air, no sound. Take a breath first."
}

test "the arm bends the pitch, and the tuner and the advice agree about which way" {
  tab = struck_in()
  tab.type("Arm", "100")
  wait(1s)

  // With 71% of its air, the bag is at 12,150 against 10,000, which is 54 cents less the drones' 5.
  expect reading(tab) is "48 cents sharp" | "49 cents sharp"
  expect advice(tab) == "That's sharp. Ease off."
  expect 214.0 < number_in(tab, ".needle", "cx") < 220.0

  tab.type("Arm", "0")
  wait(1s)
  expect reading(tab).ends_with("cents flat") and advice(tab) == "That's flat. Squeeze harder."
  expect number_in(tab, ".needle", "cx") < 60.0

  for _ in 0..10 { tab.press("right") }
  wait(500ms)
  expect arm(tab) == 50 and reading(tab) == "In tune"
}

test "Space is a breath even when a button has the focus" {
  tab = open_tab("/")
  tab.click("Play D")
  tab.press_in("Clear", "space")
  wait(1s)
  expect letters(tab) == "D" and air(tab) > 30.0
}

test "the helpers keep the pipe in tune, until the player stops it" {
  tab = struck_in()
  tab.set_frame_rate(15)
  tab.click("Auto breath")
  tab.click("Auto arm")
  for _ in 0..15 {
    wait(1s)
    expect reading(tab) == "In tune"
  }

  tab.press("escape")
  expect reading(tab) == "Groaning" and tab.is_disabled("Stop")
  wait(4s)
  expect reading(tab) == "Silent"
}

test "moving the arm takes it back from the helper" {
  tab = struck_in()
  tab.click("Auto arm")
  expect helpers_on(tab) == ["Auto arm"]
  tab.press("left")
  expect helpers_on(tab) == []
}

test "the trace starts at the needle, and trails off into the past" {
  tab = struck_in()
  tab.type("Arm", "100")
  wait(1s)
  points = (tab.attribute(css("polyline"), "points") else "").split(' ').list()
  xs = points.filter_map(point => point.cut(',').0.to_float())
  expect xs[0].is_near(number_in(tab, ".needle", "cx"), 2.0)

  // There are 25 points to a second, and the pipe was in tune until a second ago.
  expect xs[15] > 200.0 and 102.0 < xs[30] < 138.0
}

test "the arrow keys leave the arm alone while they're setting the volume" {
  tab = open_tab("/")
  tab.press_in("Volume", "right")
  expect arm(tab) == 40 and tab.value("Volume") == "65"
}

test "holding Space down is one breath" {
  tab = open_tab("/")
  tab.key_down("space")
  for _ in 0..8 {
    wait(500ms)
    tab.key_repeat("space")
  }

  // A second breath would have filled it.
  expect 63.0 < air(tab) < 73.0
}

test "a page that stalls doesn't let the bag die unseen" {
  tab = struck_in()
  tab.set_frame_rate(1)
  wait(20s)

  // Twenty frames count as two seconds, which use 16% of the air.
  expect 60.0 < air(tab) < 68.0
}

test "Stop can call off a tune that's waiting for a groan to end" {
  tab = struck_in()
  tab.press("escape")
  tab.click("Listen to Ode to Joy")
  expect tab.is_enabled("Stop")
}

test "a pipe that's sounding or about to can always be stopped by the button" {
  tab = open_tab("/")
  tab.set_frame_rate(10)
  phase = each(bag.Phase.all)
  if phase != :silent { tab.press("space") }
  wait(if phase == :striking_in { 300ms } else { 2s })
  if phase == :groaning { tab.press("escape") }
  tab.click(each("Breathe", "Listen to Ode to Joy"))
  if tab.is_enabled("Stop") { tab.click("Stop") }
  wait(3s)
  expect reading(tab) == "Silent" and tab.is_disabled("Stop")
}
