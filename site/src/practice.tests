import test_tabs { BrowserTab, becomes_true, css, open_tab, wait }
import ./helpers {
  FakeSpeaker, advice, book_times, entry, held_steady, helpers_on, letters, lit_key, play,
  presses_sent, progress, read_out, reading, score, strip,
}
import ./keys

with test_tabs, Speaker = FakeSpeaker {}

// Opens a lesson on a steady pipe, with a light accent as the player's own.
fn practising(
  button: Str,
  part: Str = "Whole tune",
  speed: Str = "100%",
  address: Str = "/",
) -> BrowserTab {
  tab = held_steady(address: address, frame_rate: 50)
  tab.click("Light")
  tab.click(button)
  tab.type("Part", part)
  tab.type("Speed", speed)
  tab
}

// The time in a run, from the first tap of its count.
data Stopwatch { tab: BrowserTab, now_ms: Int }

fn Stopwatch.wait_until(edit self, at_ms: Int) {
  wait(Duration.from_ms(at_ms - @now_ms))
  @now_ms = at_ms
}

fn Stopwatch.press(edit self, keys: [(Str, Int)]) {
  for (key, at_ms) in keys {
    @wait_until(at_ms)
    @tab.press(key)
  }
}

// The first tap comes half a second after the frame in which the speaker is told of it.
fn begin_run(tab: BrowserTab, button: Str = "Play in time") -> Stopwatch {
  tab.click(button)
  expect becomes_true(5s, () => not Speaker.taps.is_empty())
  Stopwatch { tab, now_ms: -500 }
}

fn taps() -> List<Int> { Speaker.taps.map(at_ms => at_ms - Speaker.taps[0]) }

fn verdicts(tab: BrowserTab) -> Text { tab.texts(css(".verdicts span")).join(", ") }

fn offers(tab: BrowserTab) -> List<Text> { tab.texts(css(".controls .primary")) }

fn sounded() -> Text {
  presses_sent().map(press => Text(press.note.letter)).join(" ")
}

test "a run judges each key by its time, and plays and writes just what was pressed" {
  tab = practising("Learn Twinkle, Twinkle", part: "Phrase 1")
  var watch = begin_run(tab)
  watch.press([("5", 500), ("2", 1_920), ("2", 2_490), ("6", 2_789), ("6", 3_600)])
  watch.press([("8", 3_840), ("7", 4_320), ("6", 5_041)])
  watch.wait_until(5_759)
  expect score(tab) == ""
  watch.wait_until(5_760)
  wanted = "3 of 7 on time, 1 early, 1 late, 2 missed. 5 in tune, with 2 slips."
  expect score(tab) == wanted
  expect verdicts(tab) == "on time, on time, early, late, missed, on time, missed"
  expect tab.texts(css(".verdicts b")).join(" ") == "LA LA E E F F E" and offers(tab) == []
  expect letters(tab) == "D LA LA E E HG F E" and sounded() == letters(tab)

  // The pipe plays on without the drum, and neither that nor stopping it spoils the score.
  watch.press([("2", 5_760), ("6", 7_000)])
  expect reading(tab) == "In tune" and taps() == List.filled_by(12, i => 480 * i)
  tab.press("escape")
  expect score(tab) == wanted
}

test "at half speed the windows are twice as wide, and a key takes its note's accent" {
  set_time_limit(120s)
  tab = practising("Learn Scotland the Brave", part: "Phrase 1", speed: "50%")
  var watch = begin_run(tab)
  watch.press([("6", 4_800), ("2", 5_760), ("2", 6_120)])
  watch.wait_until(15_840)
  expect taps() == List.filled_by(12, i => 1_320 * i) and entry(tab, 3) == "Birl to Low A"
  expect score(tab) == "1 of 14 on time, 1 early, 1 late, 11 missed. 3 in tune, with 0 slips."
}

test "a link has only the count" {
  tab = practising("Learn it", address: "/#tune=A10_A10_B10")
  var watch = begin_run(tab)
  watch.press([("2", 2_100), ("2", 2_150), ("2", 2_200), ("3", 2_430)])
  expect score(tab) == ""
  watch.wait_until(2_440)
  expect score(tab) == "1 of 3 on time, 0 early, 2 late, 0 missed. 3 in tune, with 1 slip."
  expect verdicts(tab) == "late, on time, late" and offers(tab) == []
  expect taps() == [0, 500, 1_000, 1_500]
}

test "Shift overrules a note's accent, a slip has the player's own, and a bent note isn't in tune" {
  tab = practising("Learn it", address: "/#tune=.A50_.c50")
  var watch = begin_run(tab)
  watch.press([("shift+s", 2_000), ("4", 2_100)])
  tab.type("Arm", "100")
  watch.press([("4", 2_500)])
  watch.wait_until(3_000)
  expect read_out(tab) == ["Birl to Low A", "C", "Grace note to C"]
  expect score(tab) == "2 of 2 on time, 0 early, 0 late, 0 missed. 1 in tune, with 1 slip."
}

test "Again starts a fresh run, and so does Play in time in the middle of one" {
  (button, at_ms) = each(("Again", 3_000), ("Play in time", 2_200))
  tab = practising("Learn it", address: "/#tune=A50_c50")
  var watch = begin_run(tab)
  watch.press([("2", 2_000), ("9", 2_100)])
  watch.wait_until(at_ms)
  watch = begin_run(tab, button: button)
  watch.press([("4", 2_400)])
  watch.wait_until(3_000)
  expect score(tab) == "0 of 2 on time, 1 early, 0 late, 1 missed. 1 in tune, with 0 slips."
  expect taps() == [0, 500, 1_000, 1_500]
}

test "a run takes the pipe from the piper, with the player's own transcript and helpers" {
  tab = practising("Learn Ode to Joy")
  tab.click("Auto breath")
  play(tab, "4")
  tab.click("Hear")
  wait(1500ms)
  expect letters(tab) == "C C" and taps() == []
  var watch = begin_run(tab)
  watch.wait_until(1_000)
  expect letters(tab) == "C" and sounded() == "C C C" and progress(tab) == "0 of 30"
  expect helpers_on(tab) == ["Auto arm"]
  expect tab.count(css(".puffed")) == 0
}

test "a run strikes the pipe in, and is abandoned as the bag empties" {
  set_time_limit(120s)
  tab = open_tab("/")
  tab.click("Learn Twinkle, Twinkle")
  var watch = begin_run(tab)
  expect reading(tab).ends_with("flat") and helpers_on(tab) == []
  tab.set_frame_rate(12)
  watch.press([("2", 1_920), ("2", 2_400)])
  expect becomes_true(15s, () => reading(tab) == "Groaning")
  expect taps() == [] and progress(tab) == "0 of 42" and score(tab) == ""
  expect letters(tab) == "LA LA"
}

test "a run that's asked for during a groan waits for it" {
  tab = practising("Learn it", address: "/#tune=A50")
  tab.press("escape")
  var watch = begin_run(tab)
  watch.press([("2", 2_000)])
  watch.wait_until(2_500)
  expect score(tab).starts_with("1 of 1 on time")
}

type Interruption = escape | stop | hide | hear | listen | play_back | part | speed | learn | leave

fn interrupt(tab: BrowserTab, interruption: Interruption) {
  match interruption {
    :escape => tab.press("escape")
    :stop => tab.click("Stop")
    :hide => {
      tab.hide()
      tab.show()
    }
    :hear => tab.click("Hear")
    :listen => tab.click("Listen to Ode to Joy")
    :play_back => tab.click("Play back")
    :part => tab.type("Part", "Phrase 1")
    :speed => tab.type("Speed", "75%")
    :learn => tab.click("Learn it")
    :leave => tab.click("Leave tune")
  }
}

test "an abandoned run stops its drum, has no score, and leaves the lesson at its first note" {
  set_time_limit(120s)
  interruption = each(Interruption.all)
  tab = open_tab("/#tune=A50_c50")
  tab.set_frame_rate(10)
  tab.click("Learn it")
  tab.click("Play in time")

  // These are while the pipe strikes in, during the count, and on the first note.
  time = each(100ms, 1500ms, 3200ms)
  wait(time)
  play(tab, "2")
  expect taps().is_empty() == (time == 100ms)
  interrupt(tab, interruption)
  expect taps() == []

  // Another breath doesn't bring it back.
  tab.press("space")
  wait(4s)
  expect taps() == [] and score(tab) == "" and verdicts(tab) == ""
  if interruption == :leave { return }
  expect progress(tab) == "0 of 2"

  // By now the piper may have finished, and let the air out.
  tab.press("space")
  wait(300ms)
  play(tab, "2")
  expect progress(tab) == "1 of 2"
}

test "a key in the groan after an abandoned run counts in the waiting lesson" {
  tab = practising("Learn it", address: "/#tune=A50_c50")
  var watch = begin_run(tab)
  watch.wait_until(1_000)
  tab.click("Stop")
  watch.press([("2", 1_200), ("9", 1_300)])
  expect reading(tab) == "Groaning" and progress(tab) == "1 of 2"
  play(tab, "4")
  expect score(tab).ends_with("0 of 2 notes were in tune, with 1 slip.")
}

test "the count shows 1 to 4, and lights up at each tap and no other time" {
  is_link = each(true, false)
  tab = practising(
    if is_link { "Learn it" } else { "Learn Twinkle, Twinkle" },
    speed: "50%",
    address: "/#tune=A200",
  )
  var watch = begin_run(tab)
  expect tab.count(css(".struck")) == 0 and tab.texts(css(".count")).join("") == ""
  for beat, shown in ["1", "2", "3", "4", "", ""] {
    watch.wait_until(beat * (if is_link { 1_000 } else { 960 }))
    expect tab.texts(css(".count")).join("") == shown
    expect tab.count(css(".struck")) == (if is_link and beat >= 4 { 0 } else { 1 })
    watch.wait_until(watch.now_ms + 200)
    expect tab.count(css(".struck")) == 0
  }
}

test "the piper says to wait for the count, until the first note's window opens" {
  (speed, waiting, playing) = each(
    ("100%", [-500, 0, 1_600, 1_660], [1_680, 1_760]),
    ("50%", [-500, 0, 1_760, 3_340], [3_360, 3_840]),
  )

  tab = practising("Learn Twinkle, Twinkle", speed: speed)
  expect advice(tab) == "Steady! Now play."
  var watch = begin_run(tab)
  for at_ms in waiting[..] + playing {
    watch.wait_until(at_ms)
    expect advice(tab)
      == (if waiting.has(at_ms) { "Steady! Wait for the count." } else { "Steady! Now play." })
  }
}

test "during the count he still minds the tuning, and he stops waiting if the run is abandoned" {
  tab = practising("Learn Twinkle, Twinkle")
  var watch = begin_run(tab)
  if each(true, false) {
    tab.type("Arm", "100")
    watch.wait_until(500)
    expect advice(tab) == "That's sharp. Ease off."
  } else {
    watch.wait_until(500)
    tab.type("Part", "Phrase 2")
    expect advice(tab) == "Steady! Now play."
  }
}

test "the strip and the lit key show what's coming, whatever is pressed" {
  tab = practising("Learn it", address: "/#tune=A100_B20_c100")
  var watch = begin_run(tab)
  numbers = each("", "234")
  for (at_ms, notes, lit, passed) in [
    (0, "LA B C", "Low A", 0),
    (2_240, "LA B C", "Low A", 0),
    (2_260, "B C", "B", 1),
    (3_100, "B C", "B", 1),
    (3_120, "C", "C", 2),
    (3_460, "", "", 3),
  ] {
    watch.wait_until(at_ms)
    play(tab, numbers)
    expect strip(tab) == notes and progress(tab) == "{passed} of 3"
    expect lit_key(tab) == lit
  }
}

test "each note slides up to the line just as it's due" {
  tab = practising("Learn it", address: "/#tune=A100_B100")
  var watch = begin_run(tab)
  for (at_ms, distance) in [(1_000, 25), (2_000, 0), (2_200, -10), (2_600, 20), (3_000, 0)] {
    watch.wait_until(at_ms)
    expect (tab.attribute(css(".timed"), "style") else "").contains(" {distance}px")
  }
}

test "after a whole tune, the weakest phrase is offered at the same speed" {
  set_time_limit(120s)
  tab = practising("Learn Ode to Joy", speed: "75%")
  var watch = begin_run(tab)
  tab.set_frame_rate(10)
  times = book_times("Ode to Joy", :whole, :three_quarters)
  for i, timed in times.notes {
    if i + 1 is not 9 | 10 | 24 | 30 {
      watch.press([("{keys.number_of(timed.press.note)}", times.due_ms[i])])
    }
  }

  watch.wait_until(22_000)
  expect taps()[34] == 19_947
  expect score(tab) == "26 of 30 on time, 0 early, 0 late, 4 missed. 26 in tune, with 0 slips."
  expect offers(tab) == ["Practise phrase 2"]
  tab.click("Practise phrase 2")
  expect progress(tab) == "0 of 7" and tab.value("Speed") == "three_quarters"
  expect taps() == [] and verdicts(tab) == "" and offers(tab) == []
}

test "the score outlasts the start of a recital, and practising a phrase doesn't stop the piper" {
  tab = open_tab("/#tune={"A50_".repeat(8)}c50")
  tab.set_frame_rate(10)
  for label in ["Auto breath", "Auto arm", "Learn it", "Play in time"] { tab.click(label) }
  wanted = "0 of 9 on time, 0 early, 0 late, 9 missed. 0 in tune, with 0 slips."
  expect becomes_true(10s, () => score(tab) == wanted)
  expect offers(tab) == ["Practise phrase 1"]
  tab.click("Listen to Ode to Joy")
  wait(1500ms)
  expect letters(tab) == "C C" and score(tab) == wanted
  expect verdicts(tab) == "missed, ".repeat(8) + "missed"
  tab.click("Practise phrase 1")
  expect score(tab) == "" and verdicts(tab) == "" and progress(tab) == "0 of 8"
  wait(1s)
  expect letters(tab) == "C C D E"
}

test "a long run draws its first verdicts, and the rest when they're asked for" {
  tab = practising("Learn it", address: "/#tune={"A1_".repeat(150)}B1")
  var watch = begin_run(tab)
  tab.set_frame_rate(10)
  watch.press([("3", 3_500)])
  watch.wait_until(4_000)
  expect tab.count(css(".verdicts li")) == 150
  tab.click("Later verdicts")
  expect verdicts(tab) == "missed, ".repeat(150) + "on time"
    and not tab.is_visible("Later verdicts")
}
