import test_tabs { BrowserTab, css }

// Presses the number keys in turn, as in "225".
pub fn play(tab: BrowserTab, numbers: Str) {
  for number in numbers.chars { tab.press("{number}") }
}

// The letters under the transcript's melody notes.
pub fn letters(tab: BrowserTab) -> Text { tab.texts(css(".sheet .melody text")).join("") }

// What a screen reader calls the transcript's entry at `position`, counting from 1.
pub fn entry(tab: BrowserTab, position: Int) -> Text {
  tab.name_of(css(".entry:nth-child({position})"))
}
