import test_tabs { BrowserTab, css, open_tab }
import ./helpers { FakeSpeaker, entry, play, struck_in }
import ./speaker { Speaker }

with test_tabs, Speaker = FakeSpeaker {}

// An x for each covered hole and an o for each open one, from the thumb down.
fn holes(is_open: fn(Hole) -> Bool) -> Text {
  Hole.all.map(hole => if is_open(hole) { "o" } else { "x" }).join("")
}

fn on_key(tab: BrowserTab, number: Int) -> Text {
  holes(hole => {
    tab.count(css(".key:nth-child({number}) circle.open:nth-child({Int(hole) + 1})")) == 1
  })
}

fn in_slow_motion(tab: BrowserTab) -> Text {
  holes(hole => tab.count(css(".lifted[data-hole={hole.name}]")) == 1)
}

// A lifted finger stops 10 short of the chanter's middle. His thumb is out of sight.
fn on_piper(tab: BrowserTab) -> Text {
  holes(hole => {
    finger = ".scene .finger:nth-last-child({8 - Int(hole)})"
    tab.count(css("{finger}[d$=' 10'], {finger}[d$=' -10']")) == 1
  })
}

test "the key, the slow motion and the piper all show each note's whole fingering" {
  tab = open_tab("/")
  tab.click("Light")
  for (number, name, fingers) in [
    (1, "Low G", "xxxxxxxx"),
    (2, "Low A", "xxxxxxxo"),
    (3, "B", "xxxxxxoo"),
    (4, "C", "xxxxxoox"),
    (5, "D", "xxxxooox"),
    (6, "E", "xxxoxxxo"),
    (7, "F", "xxooxxxo"),
    (8, "High G", "xoooxxxo"),
    (9, "High A", "oooxxxxo"),
  ] {
    play(tab, "{number}")
    tab.click(css(".entry:last-of-type"))
    tab.click("Step 2: {name}")
    expect on_key(tab, number) == fingers
    expect in_slow_motion(tab) == fingers
    expect on_piper(tab)[1..] == fingers[1..]
  }
}

test "each key shows its fingering" {
  tab = struck_in()
  open_holes = List.filled_by(9, i => tab.count(css(".key:nth-child({i + 1}) .open")))
  expect open_holes == [0, 1, 2, 2, 3, 2, 3, 4, 4]
}

test "an ornament flickers on the keys of its own notes, and drifts up from the chanter" {
  tab = struck_in()
  play(tab, "4")
  tab.press("shift+s")

  // A taorluath is low G, D, low G and E.
  flicks = List.filled_by(9, i => tab.count(css(".key:nth-child({i + 1}) .flick")))
  expect flicks == [2, 0, 0, 0, 1, 1, 0, 0, 0]
  expect tab.count(css(".notes")) == 2 and tab.count(css(".notes circle")) == 5
}

test "Shift makes a click heavy too" {
  tab = struck_in()
  tab.key_down("shift")
  tab.click("Play D")
  expect entry(tab, 1) == "Throw to D"
}
