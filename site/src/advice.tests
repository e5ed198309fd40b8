import test_tabs { becomes_true, css, open_tab, wait }
import ./helpers { FakeSpeaker, advice, play }
import ./speaker { Speaker }

test "the teacher talks a beginner from silence to a steady note, and on to a recital"
    with test_tabs, Speaker = FakeSpeaker {} {
  tab = open_tab("/")
  expect advice(tab) == "Take a breath to fill the bag."
  play(tab, "3")
  expect advice(tab) == "No air, no sound. Take a breath first."
  tab.press("space")
  wait(100ms)
  expect advice(tab) == "Here come the drones…"
  wait(2400ms)
  expect advice(tab) == "Steady! Now play."
  tab.click("Listen to Ode to Joy")
  expect becomes_true(1s, () => advice(tab) == "Listen! Or play a key to take over.")
}

test "a player who does just what they're told, half a second late, is in tune most of the time" {
  var pipe = Bag(), squeeze = each(0, 40, 100), told = Advice.strike_in, steady_ticks = 0
  for tick in 0..6_000 {
    if tick % 50 == 0 {
      match told {
        :strike_in | :breathe => pipe.breathe()
        :squeeze => squeeze = min(squeeze + 10, 100)
        :ease => squeeze = max(squeeze - 10, 0)
        else => {}
      }

      told = about(pipe, Helpers {}, false, :player)
    }

    pipe.tick(squeeze)
    expect pipe.is_alive() or tick < 50
    if pipe.is_steady() { steady_ticks += 1 }
  }

  expect steady_ticks > 3_000
}

test "someone who's listening to the piper is never told to breathe or squeeze"
    with test_tabs, Speaker = FakeSpeaker {} {
  set_time_limit(120s)
  tab = open_tab("/")
  tab.set_frame_rate(12)
  tab.click("Listen to Amazing Grace")

  // These are the seconds in which he strikes in, and first tops up. Each tick gets a frame.
  wait(each(100ms, 6800ms))
  tab.set_frame_rate(100)
  var is_seen_blowing = false
  for _ in 0..100 {
    wait(10ms)
    expect advice(tab) is not "The bag's running low. Breathe!" | "That's flat. Squeeze harder."
    expect tab.count(css(".gauges .wanted, .air.low")) == 0
    if tab.count(css(".puffed")) == 1 { is_seen_blowing = true }
  }

  expect is_seen_blowing and advice(tab) == "Listen! Or play a key to take over."
}
