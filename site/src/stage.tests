import test_tabs { css, open_tab, wait }
import ./helpers { FakeSpeaker, arm, letters, struck_in }
import ./speaker { Speaker }

with test_tabs, Speaker = FakeSpeaker {}

const scene = ".scene"

test "dragging moves the arm from where it was, and it stays when let go" {
  tab = open_tab("/")
  width = tab.bounding_box(css(scene)).width
  tab.point_at(css(scene), 100.0, 200.0)
  tab.pointer_down()
  expect arm(tab) == 40
  tab.point_at(css(scene), 100.0 + width * 0.15, 200.0)
  expect arm(tab) == 65
  tab.pointer_up()
  tab.point_at(css(scene), 20.0, 200.0)
  expect arm(tab) == 65
}

test "a drag past the end turns back at once" {
  tab = open_tab("/")
  width = tab.bounding_box(css(scene)).width
  tab.point_at(css(scene), 20.0, 200.0)
  tab.pointer_down()
  tab.point_at(css(scene), width * 0.9, 200.0)
  expect arm(tab) == 100
  tab.point_at(css(scene), width * 0.84, 200.0)
  expect arm(tab) == 90
}

test "one finger can squeeze while another plays, and an interruption ends the drag" {
  tab = open_tab("/")
  tab.finger_down(css(scene), 300.0, 200.0)
  tab.finger_down("Play D", 20.0, 20.0, finger: 2)
  tab.finger_up(finger: 2)
  tab.finger_move(css(scene), 1.0, 200.0)
  expect arm(tab) == 0 and letters(tab) == "D"
  expect tab.count(css(".dragging")) == 1
  tab.cancel_touch()
  expect tab.count(css(".dragging")) == 0
}

test "the piper's face shows how it's going" {
  tab = struck_in()
  expect tab.count(css(".face.content")) == 1 and tab.count(css(".puffed")) == 0
  tab.press("space")
  wait(700ms)
  expect tab.count(css(".face.wincing.puffed")) == 1
  tab.press("escape")
  expect tab.count(css(".face.aghast")) == 1
}

test "the piper's fingers follow the keys" {
  tab = open_tab("/")
  tab.click("Play Low A")

  // Only the bottom little finger stops short of the chanter, which is at 0.
  expect tab.count(css(".scene .finger[d$=' 3'], .scene .finger[d$=' -3']")) == 6
  expect tab.attribute(css(".scene .finger:last-child"), "d") == "M 19 94 H 10"
}

test "a drag goes on from where the arrow keys have left the arm" {
  tab = open_tab("/")
  tab.point_at(css(scene), 100.0, 200.0)
  tab.pointer_down()
  for _ in 0..8 { tab.press("right") }
  tab.point_at(css(scene), 101.0, 200.0)
  expect arm(tab) == 80
}

test "a second finger that brushes the piper doesn't end the first one's drag" {
  tab = open_tab("/")
  tab.finger_down(css(scene), 300.0, 200.0)
  tab.finger_down(css(scene), 100.0, 100.0, finger: 2)
  tab.finger_up(finger: 2)
  tab.finger_move(css(scene), 1.0, 200.0)
  expect arm(tab) == 0
}

type Meddling = nothing | arrow_key | slider | helper | brush | resting_finger

test "whatever else happens during a drag, it moves the arm from where it is by its own length" {
  set_time_limit(120s)
  meddling = each(Meddling.all)
  tab = open_tab("/")
  tab.set_frame_rate(10)
  tab.press("space")
  width = tab.bounding_box(css(scene)).width
  tab.finger_down(css(scene), 100.0, 200.0)
  tab.finger_move(css(scene), 100.0 + width * 0.12, 200.0)
  match meddling {
    :nothing => {}
    :arrow_key => tab.press("left")
    :slider => tab.type("Arm", "10")
    :helper => tab.press_in("Auto arm", "enter")
    :brush | :resting_finger => tab.finger_down(css(scene), 20.0, 100.0, finger: 2)
  }

  if meddling == :brush { tab.finger_up(finger: 2) }
  wait(300ms)
  before = arm(tab)

  // Each step is under half of one on the slider, so they only count if they're added up.
  for step in 1..=5 {
    tab.finger_move(css(scene), 100.0 + width * (0.12 + 0.0024 * F64(step)), 200.0)
  }

  expect arm(tab) == before + 2
}
