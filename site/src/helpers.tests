// What several files of tests share: a fake speaker, ways to open and play the page, and a reader
// for each thing that it shows.
import test_tabs { BrowserTab, css, open_blank_tab, open_tab, wait }
import ./chanter { Chanter }
import ./lesson { Lesson }
import ./missed { Missed }
import ./notation
import ./notes { Press }
import ./speaker { Speaker }
import ./speed { Speed }
import ./synth { Cue }
import ./timetable { Timetable }
import ./tunes { Part }

with Speaker = FakeSpeaker {}

pub data FakeSpeaker {
  wakes: Int = 0,
  missed: Missed = Missed {},
  cues: List<Cue> = [],
  taps: List<Int> = [],
}

// `cues` are those that reach the synthesizer, which here loads as soon as it's woken. As in the
// real speaker, the first of them tell it what it has missed.
pub FakeSpeaker is Speaker {
  fn wake(edit self) {
    if @wakes == 0 { @cues = @missed.cues() }
    @wakes += 1
  }

  fn send(edit self, cue: Cue) {
    if @wakes == 0 { @missed.add(cue) } else { @cues.push(cue) }
  }

  fn tap(edit self, at_ms: Int) { @taps.push(at_ms) }

  fn cancel_taps(edit self) { @taps.clear() }
}

// Each press that has reached the speaker, from the player or the piper.
pub fn presses_sent() -> List<Press> {
  Speaker.cues.filter_map(cue => if cue is :play(press) { press } else { none })
}

// Every note that a chanter sounds for the page's cues, from the opening E.
pub fn heard() -> Text {
  // A sample lasts a second, so each one moves it on by a note.
  var pipe = Chanter(1, :e)
  for cue in Speaker.cues {
    if cue is :play(press) { pipe.play(press) }
    if cue is :rest_on(note) { pipe.rest_on(note) }
  }

  var line = "E"
  loop {
    before = pipe.note()
    pipe.advance(true)
    if pipe.note() == before { return line }
    line += " {pipe.note().letter}"
  }
}

// Opens the page, and takes the first breath.
pub fn struck_in(address: Str = "/") -> BrowserTab {
  tab = open_tab(address)
  tab.press("space")
  wait(2500ms)
  tab
}

// Opens the page, with both helpers on and the pipe steady on its opening E.
pub fn held_steady(address: Str = "/", frame_rate: Int = 10) -> BrowserTab {
  tab = open_tab(address)
  tab.set_frame_rate(frame_rate)
  for label in ["Auto breath", "Auto arm", "Breathe"] { tab.click(label) }
  wait(1s)
  tab
}

pub fn open_phone(width: Int, height: Int, address: Str = "/") -> BrowserTab {
  tab = open_blank_tab()
  tab.add_touch_screen()
  tab.set_frame_rate(10)
  tab.resize(width, height)
  tab.visit(address)
  tab
}

// `across` is 0 at the target's left edge, and 1 at its right.
pub fn touch(tab: BrowserTab, target: Str, across: F64 = 0.5, finger: Int = 1) {
  box = tab.bounding_box(target)
  tab.finger_down(target, box.width * across, box.height / 2.0, finger: finger)
}

pub fn tap(tab: BrowserTab, target: Str, across: F64 = 0.5, finger: Int = 1) {
  touch(tab, target, across: across, finger: finger)
  tab.finger_up(finger: finger)
}

pub fn advice(tab: BrowserTab) -> Text { tab.texts(css(".advice")).join("") }

pub fn reading(tab: BrowserTab) -> Text { tab.texts(css(".reading")).join("") }

pub fn number_in(tab: BrowserTab, selector: Str, attribute: Str) -> F64 {
  (tab.attribute(css(selector), attribute) else "").to_float()
    else panic("{attribute} isn't a number")
}

// How full the bag is, as a percentage.
pub fn air(tab: BrowserTab) -> F64 { number_in(tab, ".air", "aria-valuenow") }

pub fn arm(tab: BrowserTab) -> Int { tab.value("Arm").to_int() else panic("the arm has a number") }

pub fn helpers_on(tab: BrowserTab) -> List<Text> {
  labels = tab.texts(css(".helpers [aria-pressed=true]"))

  // One that's off has to say so too.
  expect labels.size + tab.count(css(".helpers [aria-pressed=false]")) == 2
  labels
}

// The name of the key that the fingers are on.
pub fn held_key(tab: BrowserTab) -> Text { tab.texts(css(".key.held .name")).join(", ") }

// The name of the key that a lesson has lit up.
pub fn lit_key(tab: BrowserTab) -> Text { tab.texts(css(".key.wanted .name")).join(", ") }

// Presses the number keys in turn, as in "225".
pub fn play(tab: BrowserTab, numbers: Str) {
  for number in numbers.chars { tab.press("{number}") }
}

// Clicks the accent, and then the key.
pub fn click_key(tab: BrowserTab, press: Press) {
  tab.click(press.accent.label)
  tab.click("Play {press.note.label}")
}

pub fn switch_ornaments(tab: BrowserTab) {
  remove = "Remove ornaments"
  tab.click(if tab.is_visible(remove) { remove } else { "Restore ornaments" })
}

pub fn shared_link(tab: BrowserTab) -> Text {
  tab.click("Share")
  tab.copied() else panic("Share copied nothing")
}

// The heading of the transcript that's showing.
pub fn heading(tab: BrowserTab) -> Text { tab.texts(css(".sheet h2")).join("") }

pub fn tally(tab: BrowserTab) -> Text { tab.texts(css(".tally")).join("") }

// The letters under the transcript's melody notes, as in "LA B C".
pub fn letters(tab: BrowserTab) -> Text { tab.texts(css(".sheet .melody text")).join(" ") }

pub fn note_count(tab: BrowserTab) -> Int { tab.count(css(".sheet .melody")) }

// What a screen reader calls the transcript's entry at `position`, counting from 1.
pub fn entry(tab: BrowserTab, position: Int) -> Text { tab.name_of(css("#entry-{position - 1}")) }

// Each entry's ornament, its note and whether it was heard.
pub fn read_out(tab: BrowserTab) -> List<Text> {
  List.filled_by(note_count(tab), i => entry(tab, i + 1))
}

// Expects the piper's next notes to be written, and to reach the speaker, after just these gaps.
pub fn expect_notes_after(tab: BrowserTab, gaps_ms: [Int]) {
  for gap_ms in gaps_ms {
    (written, sent) = (note_count(tab), presses_sent().size)
    wait(Duration.from_ms(gap_ms - 1))
    expect note_count(tab) == written and presses_sent().size == sent
    wait(1ms)
    expect note_count(tab) == written + 1 and presses_sent().size == sent + 1
  }
}

// The letters in the lesson's strip.
pub fn strip(tab: BrowserTab) -> Text { tab.texts(css(".guide li small")).join(" ") }

// The keys' numbers in the lesson's strip, as in "225".
pub fn strip_numbers(tab: BrowserTab) -> Text { tab.texts(css(".guide li b")).join("") }

// How far the lesson has got, as in "0 of 7".
pub fn progress(tab: BrowserTab) -> Text { tab.texts(css(".progress span")).join("") }

pub fn score(tab: BrowserTab) -> Text { tab.texts(css(".score")).join("") }

// A transcript of one high G, as it's saved. `opening` is the name of the note before it.
pub fn saved_high_g(opening: Str) -> Text {
  stroke = `{"press":{"note":"high_g","accent":"firm"},"at_ms":0,"is_heard":true}`
  `{"opening":"` + opening + `","strokes":[` + stroke + "]}"
}

pub fn book_times(title: Str, part: Part, speed: Speed) -> Timetable {
  tune = tunes.book.first_where(it => it.title == title) else panic("the book has no {title}")
  Timetable(Lesson(tune, part, speed))
}

// The words are a link's, with spaces between them.
pub fn link_times(words: Str, speed: Speed) -> Timetable {
  notes = notation.read(words, 10) else panic("{words} is misspelled")
  Timetable(Lesson(tunes.homemade("A link", notes), :whole, speed))
}
