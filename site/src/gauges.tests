import test_tabs { css, wait }
import ./helpers { FakeSpeaker, air, arm, helpers_on, open_phone, tap }
import ./speaker { Speaker }

with test_tabs, Speaker = FakeSpeaker {}

test "on an upright phone, the bag's controls take a tap at their left, middle and right" {
  set_time_limit(120s)
  tab = open_phone(each(320, 360, 390, 430, 600, 640), 800)
  for across in [0.5, 0.25, 0.85] {
    for phase in ["silent", "sounding"] {
      if phase == "sounding" { tap(tab, "Breathe", across: across) }
      for helper in ["Auto breath", "Auto arm"] {
        tap(tab, helper, across: across)
        expect helpers_on(tab) == [helper]
        tap(tab, helper, across: across)
        expect helpers_on(tab) == []
      }

      tab.type("Arm", "0")
      tap(tab, "Arm", across: across)
      expect (F64(arm(tab)) - 100.0 * across).abs() < 10.0
    }

    wait(4s)
    before = air(tab)
    tap(tab, "Breathe", across: across)
    wait(500ms)
    expect air(tab) > before
    tap(tab, "Stop", across: across)
    expect helpers.reading(tab) == "Groaning"
    wait(3s)
  }

  tab.type("Arm", "40")
  tab.finger_down(css(".scene"), 40.0, 200.0)
  tab.finger_move(css(".scene"), 110.0, 200.0)
  expect arm(tab) > 60
}
