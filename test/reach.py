#!/usr/bin/env python3
"""Asks Chromium what a finger would land on, all over each key, accent and control of the bag."""
import sys

sys.dont_write_bytecode = True
from browser import open_tab
from listening import expect

# These include both sides of each width and height at which the layout changes.
PHONES = [(width, 800) for width in (320, 360, 390, 430, 520, 600, 640, 641, 768)] + [
    (568, 320), (640, 360), (667, 375), (844, 390), (1020, 500), (1020, 501), (1021, 500),
]
DESKTOPS = [(500, 400), (1021, 700), (1280, 800), (1920, 1080)]

CONTROLS = """[...document.querySelectorAll(".key, .accents button, .gauges :is(button, input)")]"""

# The controls that have something else over them, at any point that's in the window. The margin
# leaves out their rounded corners.
COVERED = CONTROLS + """.filter(control => {
  const box = control.getBoundingClientRect(), margin = 5
  for (let x = box.left + margin; x <= box.right - margin; x += 8) {
    for (let y = box.top + margin; y <= box.bottom - margin; y += 8) {
      const found = document.elementFromPoint(x, y)
      if (found && !control.contains(found)) return true
    }
  }
}).map(control => control.ariaLabel ?? control.textContent)"""


def each_window(tab):
    for size in PHONES + DESKTOPS:
        tab.resize(*size, is_phone=size in PHONES)
        yield size


def expect_all_in_reach(tab, when):
    expect(tab.run(f"{CONTROLS}.length"), 17)
    for part in ".gauges", ".keys":
        tab.run(f"""document.querySelector("{part}").scrollIntoView({{ block: "nearest" }})""")
        expect((when, tab.run(COVERED)), (when, []))


def all_of_each_control_is_in_reach_at_every_size():
    with open_tab("/", 44_100) as tab:
        tab.click("Auto breath")
        for size in each_window(tab):
            expect_all_in_reach(tab, (size, "silent"))

        tab.press("Space")
        tab.wait_for_text("Steady!")
        for size in each_window(tab):
            tab.press("Digit2", shift=True)
            expect_all_in_reach(tab, (size, "sounding"))


all_of_each_control_is_in_reach_at_every_size()
