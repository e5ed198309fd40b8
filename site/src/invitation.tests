import test_tabs { css, open_tab, wait }
import ./helpers { FakeSpeaker, entry, letters, play, shared_link, strip_numbers, struck_in }
import ./speaker { Speaker }

with test_tabs, Speaker = FakeSpeaker {}

test "a friend who opens the link can hear the tune, or learn it" {
  tab = struck_in()
  play(tab, "2")
  tab.press("shift+s")
  link = shared_link(tab)
  expect tab.is_visible("Copied a link to your tune.")
  (_, fragment) = link.cut('#')

  friend = open_tab("/#{fragment else ""}", browser: "phone")
  expect friend.is_visible("Someone has sent you a tune of 2 notes.")
  friend.click("Hear it")
  wait(2s)
  expect letters(friend) == "LA LA" and entry(friend, 2) == "Birl to Low A"
  friend.click("Learn it")
  expect strip_numbers(friend) == "22"
}

test "a damaged link says so, and the pipe still works" {
  tab = open_tab("/#tune=A25_!")
  expect tab.has_text(css(".alert"), "damaged")
  play(tab, "3")
  expect letters(tab) == "B"
}

test "a link that's cut short is a shorter tune, unless its last note has lost all of its length" {
  expect open_tab("/#tune=!A100_!c1").is_visible("Someone has sent you a tune of 2 notes.")
  tab = open_tab("/#tune=!A100_!c")
  expect tab.is_visible("This link's tune is damaged. Ask for it again, or play your own.")
}
