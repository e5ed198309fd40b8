import test_tabs { css, open_blank_tab, open_tab, wait }
import ./helpers { click_key, held_key, letters, play, read_out, saved_high_g }
import ./notes { Press }

// These have the real speaker, since a page that's being reloaded can't reach a test's fake.
with test_tabs

test "a tune that's cleared by mistake can be brought back" {
  tab = open_tab("/")
  play(tab, "234")
  tab.click("Clear")
  expect letters(tab) == ""
  tab.click("Undo")
  expect letters(tab) == "LA B C"
}

test "Undo lasts ten seconds" {
  tab = open_tab("/")
  play(tab, "2")
  tab.click("Clear")
  wait(9900ms)
  expect tab.is_visible("Undo")
  wait(200ms)
  expect not tab.is_visible("Undo")
}

test "a cleared tune stays cleared, and only the latest Clear can be undone" {
  tab = open_tab("/")
  for numbers in ["23", "45"] {
    play(tab, numbers)
    tab.click("Clear")
  }

  tab.click("Undo")
  expect letters(tab) == "C D" and not tab.is_visible("Undo")
  tab.click("Clear")
  tab.reload()
  expect letters(tab) == "" and held_key(tab) == "D"
}

test "a tune outlasts a reload" {
  tab = open_tab("/")
  play(tab, "234")
  tab.reload()
  expect letters(tab) == "LA B C"
}

test "a reload puts the ornaments back on" {
  tab = open_tab("/")
  play(tab, "2")
  tab.click("Remove ornaments")
  tab.reload()
  expect tab.count(css(".graces")) == 1 and tab.is_visible("Remove ornaments")
}

test "a pause saves the tune, in case the tab crashes" {
  tab = open_tab("/")
  tab.click("Play D")
  wait(3s)
  saved = tab.stored(:session, "transcript") else ""
  expect saved.starts_with(
    `{"opening":"e","strokes":[{"press":{"note":"d","accent":"firm"},"at_ms":`
  )
}

test "a saved tune names its notes, and not their letters" {
  tab = open_blank_tab()
  tab.store(:session, "transcript", saved_high_g("low_a"))
  tab.visit("/")
  expect letters(tab) == "HG"
}

test "a saved tune that can't be read leaves a pipe that works" {
  tab = open_blank_tab()
  tab.store(:session, "transcript", `{"opening":"rest"}`)
  tab.visit("/")
  play(tab, "6")
  expect letters(tab) == "E"
}

test "a visit that comes back takes up a newer transcript, and can't undo its own older Clear" {
  tab = open_tab("/")
  play(tab, "23")
  tab.click("Clear")
  play(tab, "4")
  tab.hide()
  tab.store(:session, "transcript", saved_high_g("c"), is_heard: false)

  // The save that was waiting for a pause comes due first.
  wait(3s)
  tab.show()
  expect letters(tab) == "HG" and not tab.is_visible("Undo")
  tab.reload()
  expect letters(tab) == "HG"
}

type Trouble = full | erased | garbled

test "trouble with the storage takes no note from a page that's open" {
  tab = open_tab("/")
  play(tab, "2")
  wait(3s)
  play(tab, "3")
  trouble = each(Trouble.all)
  match trouble {
    :full => tab.set_storage_full(true)
    :erased => tab.store(:session, "transcript", none)
    :garbled => tab.store(:session, "transcript", "?")
  }

  for _ in 0..2 {
    tab.hide()
    tab.show()
    wait(3s)
    expect letters(tab) == "LA B"
  }

  warning = "Your changes couldn't be saved on this device."
  expect tab.is_visible(warning) == (trouble == :full)
  tab.set_storage_full(false)
  play(tab, "4")
  wait(3s)
  expect not tab.is_visible(warning)
  tab.reload()
  expect letters(tab) == "LA B C"
}

type Mishap = reload | hide | second_tab | clear_and_undo | clear_play_and_undo(Press)

test "after any mishaps, the transcript is the same as one that had none" (
  turns: List<(Press, Mishap)>,
) {
  set_time_limit(120s)
  tab = open_tab("/")
  untroubled = open_tab("/", browser: "other")
  for (press, mishap) in turns[..min(turns.size, 3)] {
    for it in [tab, untroubled] { click_key(it, press) }
    match mishap {
      :reload => tab.reload()
      :hide => {
        tab.hide()
        tab.show()
      }
      :second_tab => {
        second = open_tab("/")
        play(second, "9")
        second.close()
      }
      :clear_and_undo => {
        tab.click("Clear")
        tab.click("Undo")
      }
      :clear_play_and_undo(later) => {
        tab.click("Clear")
        for it in [tab, untroubled] { click_key(it, later) }
        tab.click("Undo")
      }
    }

    expect read_out(tab) == read_out(untroubled)
  }
}
