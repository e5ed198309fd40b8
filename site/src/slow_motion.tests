import test_tabs { BrowserTab, css, open_tab, wait }
import ./fingering
import ./helpers { FakeSpeaker, play }
import ./speaker { Speaker }

with test_tabs, Speaker = FakeSpeaker {}

fn title(tab: BrowserTab) -> Text { tab.texts(css("h3")).join("") }

fn lifted(tab: BrowserTab) -> List<Text> {
  fingering.Hole.all
    .map(hole => Text(hole.name))
    .filter(name => tab.count(css(".lifted[data-hole={name}]")) == 1)
}

test "the fingers of the note just played go by one step at a time" {
  tab = open_tab("/")
  expect title(tab) == "For example: Doubling to C"
  play(tab, "3")
  expect title(tab) == "Grace note to B"
  expect tab.texts(css(".steps button")) == ["E", "High G", "B"]
  expect lifted(tab) == ["top_ring", "bottom_little"] and tab.is_visible("Start on E.")
  wait(750ms)
  expect lifted(tab) == ["top_index", "bottom_ring", "bottom_little"]
  expect tab.count(css(".moved")) == 3

  // The sound comes from the top index finger's hole, which is the second.
  expect tab.count(css(".speaking")) == 1 and tab.count(css(".speaking:nth-of-type(2)")) == 1
  expect tab.is_visible("Lift top index and bottom ring. Lower top ring.")
  wait(750ms)
  expect lifted(tab) == ["bottom_ring", "bottom_little"] and tab.is_visible("Lower top index.")
}

test "quick playing lets one ornament finish, and then shows the newest" {
  tab = open_tab("/")
  play(tab, "345")
  wait(2s)
  expect title(tab) == "Grace note to B"
  wait(500ms)
  expect title(tab) == "Grace note to D"
}

test "any note of the transcript can be chosen, and a step can be held" {
  tab = open_tab("/")
  play(tab, "345")
  tab.click(css(".entry:nth-child(2)"))
  tab.click("Step 2: High G")
  wait(10s)
  expect title(tab) == "Grace note to C"
  expect tab.texts(css(".steps [aria-pressed=true]")) == ["High G"]
  expect tab.texts(css(".entry[aria-current=true]")) == ["C"]

  tab.click("Replay")
  expect tab.is_visible("Start on B.")
  tab.click("Earlier note")
  expect title(tab) == "Grace note to B" and tab.is_disabled("Earlier note")
  tab.click("Later note")
  tab.click("Later note")
  expect title(tab) == "Grace note to D" and tab.is_disabled("Later note")
}

test "clearing the transcript in the middle of a replay does no harm" {
  tab = open_tab("/")
  tab.click("Heavy")
  play(tab, "22")
  wait(3s)
  tab.click("Clear")
  expect tab.is_disabled("Earlier note") and tab.is_disabled("Later note")
  tab.click("Light")
  play(tab, "7")
  expect title(tab) == "Plain change to F" and tab.is_visible("Start on Low A.")
}

test "an ornament that's been paused for study is still there after a replay" {
  tab = open_tab("/")
  play(tab, "345")
  tab.click("Step 2: High G")
  tab.click("Replay")
  wait(5s)
  expect title(tab) == "Grace note to B"
}

test "whatever the player chooses in the slow motion, it stays there until the next key" {
  tab = open_tab("/")
  play(tab, "3")
  wait(3s)
  play(tab, "4567")
  choices = ["Replay", "Step 2: High G", "Earlier note", "Later note", css("#entry-2")]
  for choice in [each(choices), each(choices)] {
    if tab.is_enabled(choice) { tab.click(choice) }
  }

  chosen = title(tab)
  wait(5s)
  expect title(tab) == chosen
  play(tab, "2")
  expect title(tab) == "Grace note to Low A"
}

// What the slow motion says at each step after the first.
fn moves(tab: BrowserTab) -> List<Text> {
  var said = List<Text>()
  for step in 2..=tab.count(css(".steps button")) {
    tab.click(css(".steps button:nth-child({step})"))
    said.extend(tab.texts(css(".move")))
  }

  said
}

test "a strike on high A is all in the thumb" {
  tab = open_tab("/")
  tab.click(each("Light", "Firm"))
  play(tab, "99")
  tab.click(css("#entry-1"))
  expect title(tab) == "Strike to High A"
  expect tab.texts(css(".steps button")) == ["High A", "High G", "High A"]
  expect moves(tab) == ["Lower top thumb.", "Lift top thumb."]
  expect tab.has_text(css(".about"), "thumb")
  tab.click("Step 2: High G")
  expect lifted(tab) == ["top_index", "top_middle", "bottom_little"]
}

test "a doubling on high A goes there at once, and the thumb does the rest" {
  tab = open_tab("/")
  tab.press("shift+9")
  expect title(tab) == "Doubling to High A"
  expect tab.texts(css(".steps button")) == ["E", "High A", "High G", "High A"]
  expect moves(tab) == ["Lift 3 fingers. Lower top ring.", "Lower top thumb.", "Lift top thumb."]
  expect tab.has_text(css(".about"), "thumb")
}

test "a thumb grace note to high G leaves the top ring finger up" {
  tab = open_tab("/")
  play(tab, "8")
  expect tab.texts(css(".steps button")) == ["E", "High A", "High G"]
  expect moves(tab) == ["Lift 3 fingers.", "Lower top thumb."]
  expect lifted(tab) == ["top_index", "top_middle", "top_ring", "bottom_little"]
}
