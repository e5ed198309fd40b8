import test_tabs { open_blank_tab, open_tab, role, wait }
import ./helpers { FakeSpeaker, play, presses_sent, reading, saved_high_g, struck_in }
import ./notes { Press }

fn last_pressure(cues: [Cue]) -> Int? {
  cues.filter_map(cue => if cue is :pressure(pressure) { Int(pressure) } else { none }).last()
}

test "each press reaches the synthesizer once" with test_tabs, Speaker = FakeSpeaker {} {
  tab = struck_in()
  play(tab, "22")
  tab.press("shift+l")
  expect presses_sent() == [
    Press { note: :low_a, accent: :firm },
    Press { note: :low_a, accent: :firm },
    Press { note: :high_a, accent: :heavy },
  ]
}

test "the sound starts on the note and the volume that were set"
    with test_tabs, Speaker = FakeSpeaker {} {
  tab = open_tab("/")
  play(tab, "3")
  tab.type("Volume", "25")
  tab.press("space")
  expect Speaker.cues[..2] == [:volume(25), :rest_on(:b)]
  tab.type("Volume", "0")
  expect Speaker.cues.has(:volume(0))
}

test "the sound starts on E, at the volume that the slider shows"
    with test_tabs, Speaker = FakeSpeaker {} {
  expect struck_in().value("Volume") == "60"
  expect Speaker.cues[..2] == [:volume(60), :rest_on(:e)]
}

test "the sound starts on a saved transcript's last note, or on that of a newer one"
    with test_tabs, Speaker = FakeSpeaker {} {
  tab = open_blank_tab()
  tab.store(:session, "transcript", saved_high_g("low_a"))
  tab.visit("/")
  tab.press("space")
  expect Speaker.cues[1] == :rest_on(:high_g)
  tab.hide()
  tab.store(:session, "transcript", `{"opening":"c","strokes":[]}`, is_heard: false)
  tab.show()
  tab.press("space")
  expect Speaker.cues.last_where(cue => cue is :rest_on(_)) == :rest_on(:c)
}

test "the sound follows the pressure, down to nothing" with test_tabs, Speaker = FakeSpeaker {} {
  tab = struck_in()
  expect 10_000 < (last_pressure(Speaker.cues) else 0) < 10_400
  tab.click("Stop")
  wait(900ms)
  expect 5_000 < (last_pressure(Speaker.cues) else 0) < 5_600
  wait(2s)
  expect last_pressure(Speaker.cues) == 0
}

test "hiding the tab silences the pipe" with test_tabs, Speaker = FakeSpeaker {} {
  tab = struck_in()
  tab.hide()
  expect last_pressure(Speaker.cues) == 0
  tab.show()
  wait(1s)
  expect reading(tab) == "Silent"
}

test "the real synthesizer starts and takes its cues" with test_tabs {
  set_time_limit(120s)
  tab = struck_in()
  play(tab, "226")
  wait(200ms)
  expect reading(tab) == "In tune" and tab.count(role(:alert)) == 0
}

// This has the real speaker, since a page that's being reloaded can't reach a test's fake.
test "random use breaks nothing" with test_tabs {
  set_time_limit(120s)
  open_tab("/").run_random_steps(40)
}
