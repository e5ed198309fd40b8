import test_tabs { BoundingBox, BrowserTab, css, open_blank_tab, open_tab, wait }
import ./lesson { Lesson }
import ./notation
import ./speaker { Speaker }
import ./speed { Speed }
import ./synth { Cue }
import ./timetable { Timetable }
import ./tunes { Part }

pub data FakeSpeaker { is_awake: Bool = false, cues: List<Cue> = [], taps: List<Int> = [] }

// Like the real one, it misses whatever is sent before it's woken.
pub FakeSpeaker is Speaker {
  fn wake(edit self) { @is_awake = true }

  fn send(edit self, cue: Cue) {
    if @is_awake { @cues.push(cue) }
  }

  fn tap(edit self, at_ms: Int) { @taps.push(at_ms) }

  fn cancel_taps(edit self) { @taps.clear() }
}

// Opens the page, and takes the first breath.
pub fn struck_in(address: Str = "/") -> BrowserTab {
  tab = open_tab(address)
  tab.press("space")
  wait(2500ms)
  tab
}

pub fn open_phone(width: Int, height: Int, address: Str = "/") -> BrowserTab {
  tab = open_blank_tab()
  tab.add_touch_screen()
  tab.set_frame_rate(10)
  tab.resize(width, height)
  tab.visit(address)
  tab
}

pub fn is_on_screen(box: BoundingBox, width: Int, height: Int) -> Bool {
  0.0 <= box.x <= F64(width) - box.width and 0.0 <= box.y <= F64(height) - box.height
}

pub fn advice(tab: BrowserTab) -> Text { tab.texts(css(".advice")).join("") }

pub fn reading(tab: BrowserTab) -> Text { tab.texts(css(".reading")).join("") }

pub fn number_in(tab: BrowserTab, selector: Str, attribute: Str) -> F64 {
  (tab.attribute(css(selector), attribute) else "").to_float()
    else panic("{attribute} isn't a number")
}

// Presses the number keys in turn, as in "225".
pub fn play(tab: BrowserTab, numbers: Str) {
  for number in numbers.chars { tab.press("{number}") }
}

// The letters under the transcript's melody notes, as in "LA B C".
pub fn letters(tab: BrowserTab) -> Text { tab.texts(css(".sheet .melody text")).join(" ") }

pub fn note_count(tab: BrowserTab) -> Int { tab.count(css(".sheet .melody")) }

// What a screen reader calls the transcript's entry at `position`, counting from 1.
pub fn entry(tab: BrowserTab, position: Int) -> Text { tab.name_of(css("#entry-{position - 1}")) }

// The letters in the lesson's strip.
pub fn strip(tab: BrowserTab) -> Text { tab.texts(css(".guide li small")).join(" ") }

// How far the lesson has got, as in "0 of 7".
pub fn progress(tab: BrowserTab) -> Text { tab.texts(css(".progress span")).join("") }

pub fn book_times(title: Str, part: Part, speed: Speed) -> Timetable {
  tune = tunes.book.first_where(it => it.title == title) else panic("the book has no {title}")
  Timetable(Lesson(tune, part, speed))
}

// The words are a link's, with spaces between them.
pub fn link_times(words: Str, speed: Speed) -> Timetable {
  beats = notation.read(words, 10) else panic("{words} is misspelled")
  Timetable(Lesson(tunes.homemade("A link", beats), :whole, speed))
}

// Opens a lesson, with both helpers on and a steady pipe.
pub fn practising(
  button: Str,
  part: Str = "Whole tune",
  speed: Str = "100%",
  address: Str = "/",
) -> BrowserTab {
  tab = open_tab(address)
  tab.set_frame_rate(50)
  for label in ["Light", "Auto breath", "Auto arm", "Breathe", button] { tab.click(label) }
  tab.type("Part", part)
  tab.type("Speed", speed)
  wait(1s)
  tab
}

// The time in a run, from the first tap of its count.
pub data Stopwatch { tab: BrowserTab, now_ms: Int }

pub fn Stopwatch.wait_until(edit self, at_ms: Int) {
  wait(Duration.from_ms(at_ms - @now_ms))
  @now_ms = at_ms
}

pub fn Stopwatch.press(edit self, keys: [(Str, Int)]) {
  for (key, at_ms) in keys {
    @wait_until(at_ms)
    @tab.press(key)
  }
}

pub fn score(tab: BrowserTab) -> Text { tab.texts(css(".score")).join("") }

// The name of the key that the fingers are on.
pub fn held_key(tab: BrowserTab) -> Text { tab.texts(css(".key.held .name")).join(", ") }

// The heading of the transcript that's showing.
pub fn heading(tab: BrowserTab) -> Text { tab.texts(css(".sheet h2")).join("") }
