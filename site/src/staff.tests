import test_tabs { css, open_tab }
import ./helpers { FakeSpeaker, play, struck_in }
import ./speaker { Speaker }

with test_tabs, Speaker = FakeSpeaker {}

test "notes are drawn on their own lines and spaces" {
  tab = struck_in()
  tab.click("Heavy")
  play(tab, "4")

  // The staff's lines are at 40 for F down to 80 for the E below. This is high G, C, D and then C.
  heads = [1, 2, 3].map(n => tab.attribute(css(".graces ellipse:nth-of-type({n})"), "cy") else "")
  expect heads == ["35", "55", "50"]
  expect tab.attribute(css(".melody ellipse"), "cy") == "55"
}

test "the scale climbs the staff, and only high A needs a ledger line" {
  tab = open_tab("/")
  play(tab, "123456789")
  heads = List.filled_by(9, i => tab.attribute(css("#entry-{i} .melody ellipse"), "cy") else "")
  expect heads == ["70", "65", "60", "55", "50", "45", "40", "35", "30"]

  // Each note has a stem, and the last has a line through its head as well.
  paths = List.filled_by(9, i => tab.count(css("#entry-{i} .melody path")))
  expect paths == [1, 1, 1, 1, 1, 1, 1, 1, 2]
}

test "the staff's lines join up from the clef to the end" {
  tab = open_tab("/")
  play(tab, "29")
  tops = tab.bounding_boxes(css(".paper svg")).map(box => box.y)
  expect tops.size == 4 and tops.all(top => top == tops[0])
}
