import test_tabs { open_tab }
import ./helpers { letters, play }

// These have the real speaker, since a page that's being reloaded can't reach a test's fake.
with test_tabs

test "a tune that's cleared by mistake can be brought back" {
  tab = open_tab("/")
  play(tab, "234")
  tab.click("Clear")
  expect letters(tab) == ""
  tab.click("Undo")
  expect letters(tab) == "ABC"
}

test "a tune outlasts a reload" {
  tab = open_tab("/")
  play(tab, "234")
  tab.reload()
  expect letters(tab) == "ABC"
}
