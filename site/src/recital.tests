import test_tabs { BrowserTab, becomes_true, open_tab, wait }
import ./helpers {
  FakeSpeaker, advice, entry, heading, held_key, helpers_on, letters, note_count, play,
  presses_sent, reading, shared_link, struck_in, tally,
}
import ./notes { Press }
import ./speaker { Speaker }

with test_tabs, Speaker = FakeSpeaker {}

fn listening_to(title: Str) -> BrowserTab {
  tab = open_tab("/")
  tab.set_frame_rate(12)
  tab.click("Listen to {title}")
  tab
}

test "the piper strikes in, plays the whole tune in tune, and stops" {
  tab = listening_to("Ode to Joy")
  wait(8s)
  expect reading(tab) == "In tune" and letters(tab) == "C C D E E D C B LA LA B C C B B"
  wait(10s)
  expect letters(tab) == "C C D E E D C B LA LA B C C B B " + "C C D E E D C B LA LA B C B LA LA"
  expect presses_sent().size == 30
  expect reading(tab) == "Silent" and tab.is_visible("Listen to Ode to Joy")
  expect helpers_on(tab) == []
}

test "the piper's notes were played, even once he has stopped, and the player's were pressed" {
  tab = listening_to("Twinkle, Twinkle")
  expect becomes_true(10s, () => note_count(tab) == 7)
  expect tally(tab) == "7 notes played, 9 grace notes added"
  tab.press("escape")
  tab.click("Remove ornaments")
  expect tally(tab) == "7 notes, exactly as played"
  play(tab, "3")
  expect tally(tab) == "1 note, exactly as pressed"
}

test "a key takes the pipe over, and the player's transcript has none of the piper's notes" {
  tab = struck_in()
  tab.click("Light")
  play(tab, "3")
  tab.click("Listen to Ode to Joy")
  wait(1500ms)
  expect letters(tab) == "C C"
  play(tab, "3")
  cues = Speaker.cues.filter(cue => cue is not :pressure(_))
  expect cues[cues.size - 2..] == [:rest_on(:b), :play(Press { note: :b, accent: :light })]
  wait(1s)
  expect letters(tab) == "B B" and entry(tab, 2) == "Strike to B"
  expect reading(tab) != "Groaning" and helpers_on(tab) == []
}

test "a recital that's stopped before its first note never begins" {
  tab = listening_to("Ode to Joy")
  wait(100ms)
  if each(true, false) {
    tab.press("escape")
  } else {
    tab.hide()
    wait(1s)
    tab.show()
  }

  tab.press("space")
  wait(4s)
  expect letters(tab) == "" and tab.is_visible("Listen to Ode to Joy")
}

test "a second tune replaces the first, and the player's helpers come back afterward" {
  tab = open_tab("/")
  tab.click("Auto breath")
  tab.click("Listen to Ode to Joy")
  wait(2s)
  tab.click("Listen to Twinkle, Twinkle")
  wait(2s)
  expect letters(tab) == "LA LA E"
  tab.click("Back to yours")
  expect letters(tab) == "" and reading(tab) == "Groaning"
  expect helpers_on(tab) == ["Auto breath"]
}

test "a tune that's chosen during a groan waits for it" {
  tab = struck_in()
  tab.press("escape")
  tab.click("Listen to Amazing Grace")
  wait(4500ms)
  expect letters(tab) == "LA D"
}

test "a bag that's left to empty ends the recital, and the player's next breath still counts" {
  tab = listening_to("Amazing Grace")
  tab.click("Auto breath")
  expect becomes_true(20s, () => reading(tab) == "Groaning")
  heard = letters(tab)
  tab.press("space")
  wait(5s)
  expect letters(tab) == heard and tab.is_visible("Listen to Amazing Grace")
  expect reading(tab) != "Silent"
}

test "the piper's first ornament starts from where the player left the fingers" {
  tab = struck_in()
  play(tab, "8")
  tab.click("Listen to Twinkle, Twinkle")
  wait(1s)
  expect entry(tab, 1) == "Thumb grace note to Low A"
}

test "an arm that was taken from the helper in a recital isn't handed back to it" {
  tab = open_tab("/")
  tab.click("Auto arm")
  tab.click("Listen to Ode to Joy")
  tab.press("left")
  play(tab, "3")
  expect helpers_on(tab) == []
}

test "playing it back keeps the rhythm, and leaves the player's transcript alone" {
  tab = struck_in()
  expect tab.is_disabled("Play back") and tab.is_disabled("Share")
  play(tab, "2")
  wait(2s)
  play(tab, "6")
  tab.click("Play back")
  wait(2500ms)
  expect letters(tab) == "LA"
  wait(500ms)
  expect letters(tab) == "LA E"
  tab.click("Back to yours")
  expect letters(tab) == "LA E" and tab.is_visible("Your transcript")
}

test "Share and Play back cut a long note to three seconds" {
  tab = open_tab("/")
  tab.set_frame_rate(10)
  play(tab, "2")
  wait(5s)
  play(tab, "4")
  expect shared_link(tab).ends_with("#tune=.A300_.c150")
  tab.click("Play back")
  expect becomes_true(5s, () => letters(tab) == "LA")
  wait(2999ms)
  expect letters(tab) == "LA"
  wait(1ms)
  expect letters(tab) == "LA C"
}

test "a link that's too quick to play is slowed down, and the air lasts until its end" {
  tab = open_tab("/#tune={List.filled(50, "!A1").join("_")}")
  tab.set_frame_rate(12)
  tab.click("Hear it")
  expect becomes_true(3s, () => letters(tab) != "")

  // The first birl is six notes, and the others are four, at 20 ms a note.
  wait(2s)
  expect 24 <= note_count(tab) <= 27 and reading(tab) == "In tune"
  wait(2200ms)
  expect note_count(tab) == 50 and reading(tab) == "Groaning"
}

test "Undo leaves the piper playing, and Back to yours stops him and shows what it brought back" {
  tab = open_tab("/")
  tab.set_frame_rate(10)
  play(tab, "234")
  tab.click("Clear")
  tab.click("Listen to Ode to Joy")
  expect becomes_true(5s, () => note_count(tab) == 2)
  tab.click("Undo")
  expect heading(tab) == "Ode to Joy" and letters(tab) == "C C"
  wait(1s)
  expect letters(tab) == "C C D E"
  tab.click("Back to yours")
  expect letters(tab) == "LA B C" and reading(tab) == "Groaning"
}

test "once the piper has finished, Back to yours leaves the player's own breath in the bag" {
  tab = open_tab("/#tune=A50_c50")
  tab.set_frame_rate(10)
  tab.click("Hear it")
  expect becomes_true(10s, () => letters(tab) == "LA C" and reading(tab) == "Silent")
  tab.press("space")
  wait(2500ms)
  expect advice(tab) == "Steady! Now play."
  tab.click("Back to yours")
  wait(500ms)
  expect reading(tab) == "In tune" and letters(tab) == "" and held_key(tab) == "E"
}

type Choice = nothing | arm_button | breath_button | arrow_key

// Gives the label of the helper that the choice is about.
fn choose(tab: BrowserTab, choice: Choice) -> Text? {
  label = if choice == :breath_button { "Auto breath" } else { "Auto arm" }
  match choice {
    :nothing => return none
    :arrow_key => tab.press("left")
    :arm_button | :breath_button => tab.click(label)
  }

  label
}

test "after a recital, each helper is as the player last left it" {
  tab = open_tab("/")
  if each(true, false) {
    for label in ["Auto breath", "Auto arm"] { tab.click(label) }
  }

  before = helpers_on(tab)
  tab.click("Listen to Ode to Joy")
  touched = [choose(tab, each(Choice.all)), choose(tab, each(Choice.all))]
  during = helpers_on(tab)
  tab.press("escape")
  for label in ["Auto breath", "Auto arm"] {
    expected = if touched.any(it => it == label) { during.has(label) } else { before.has(label) }
    expect helpers_on(tab).has(label) == expected
  }
}
