#!/usr/bin/env python3
"""Asks Chromium what a finger would land on, all over each key, accent and control of the bag."""
import sys

sys.dont_write_bytecode = True
from browser import button, open_tab
from checking import expect
from listening import is_silent

# These include both sides of each width and height at which the layout changes.
PHONES = [(width, 800) for width in (320, 360, 390, 430, 520, 600, 640, 641, 768)] + [
    (320, 568), (568, 320), (640, 360), (667, 375), (844, 390), (1020, 500),
    (1020, 501), (1021, 500),
]
DESKTOPS = [(500, 400), (1021, 700), (1280, 800), (1920, 1080)]

CONTROLS = """[...document.querySelectorAll(".key, .accents button, .gauges :is(button, input)")]"""

# The controls that have something else over them, at any point that's in the window. The margin
# leaves out their rounded corners.
COVERED = CONTROLS + """.filter(control => {
  const box = control.getBoundingClientRect(), margin = 5
  for (let x = box.left + margin; x <= box.right - margin; x += 8) {
    for (let y = box.top + margin; y <= box.bottom - margin; y += 8) {
      const found = document.elementFromPoint(x, y)
      if (found && !control.contains(found)) return true
    }
  }
}).map(control => control.ariaLabel ?? control.textContent)"""

PLACES = CONTROLS + """.map(control => {
  const box = control.getBoundingClientRect()
  return [box.x, box.y, box.width, box.height].map(Math.round)
})"""

# The scroll positions at which a notice lies over a control, or one of the transcript's tools.
CLASHES = """{
  const boxes = list => [...list].map(it => it.getBoundingClientRect())
  const overlap = (a, b) => a.left < b.right && b.left < a.right && a.top < b.bottom && b.top < a.bottom
  const start = scrollY, clashes = []
  for (let y = 0; y < document.documentElement.scrollHeight; y += 16) {
    scrollTo(0, y)
    const notices = boxes(document.querySelectorAll(".toast, .uncopied, [role=alert]"))
    const controls = boxes([...%s, ...document.querySelectorAll(".sheet header button")])
    if (notices.some(notice => controls.some(control => overlap(notice, control)))) clashes.push(y)
  }
  scrollTo(0, start)
  clashes
}""" % CONTROLS

IS_UNDO_IN_SIGHT = """{
  const button = %s, box = button.getBoundingClientRect()
  box.top > -1 && box.bottom < innerHeight + 1 && box.left >= 0 && box.right <= innerWidth
    && document.elementFromPoint(box.x + box.width / 2, box.y + box.height / 2) == button
}""" % button("Undo")

FINISH_MOVING = """
document.getAnimations().filter(it => it.effect.target.closest(".toasts, .key")).forEach(it => it.finish())
"""


def each_window(tab):
    for size in PHONES + DESKTOPS:
        tab.resize(*size, is_phone=size in PHONES)
        tab.run("scrollTo(0, 0)")
        yield size


def expect_all_in_reach(tab, when):
    expect(tab.run(f"{CONTROLS}.length"), 17)
    for part in ".gauges", ".keys":
        tab.run(f"""document.querySelector("{part}").scrollIntoView({{ block: "nearest" }})""")
        expect((when, tab.run(COVERED)), (when, []))


def all_of_each_control_is_in_reach_at_every_size():
    with open_tab("/", 44_100) as tab:
        tab.click("Auto breath")
        tab.click("Auto arm")
        for size in each_window(tab):
            expect_all_in_reach(tab, (size, "silent"))

        tab.press("Space")
        tab.wait_for_text("Steady!")
        for size in each_window(tab):
            tab.press("Digit2", shift=True)
            expect_all_in_reach(tab, (size, "sounding"))


def expect_harmless(tab, when, cause, words):
    """`cause` has to bring up a notice with these words."""
    tab.run(FINISH_MOVING)
    before = tab.run(PLACES)
    cause()
    tab.wait_for_text(words)
    tab.run(FINISH_MOVING)
    expect((when, words, tab.run(PLACES)), (when, words, before))
    expect((when, words, tab.run(CLASHES)), (when, words, []))


def share(tab, answer):
    tab.run(f"navigator.clipboard.writeText = () => Promise.{answer}(new DOMException()), 0")
    tab.click("Share")


def no_notice_of_the_transcript_covers_or_shifts_a_control():
    with open_tab("/", 44_100) as tab:
        for size in each_window(tab):
            for edge in "start", "end":
                when = (size, edge)
                tab.press("Digit2")
                tab.run(f"""{button("Clear")}.scrollIntoView({{ block: "{edge}" }})""")
                expect_harmless(tab, when, lambda: share(tab, "resolve"), "Copied a link")
                expect_harmless(tab, when, lambda: share(tab, "reject"), "wouldn't copy")
                expect_harmless(tab, when, lambda: tab.click("Clear"), "Cleared your")
                assert tab.run(IS_UNDO_IN_SIGHT), f"Undo is out of sight at {when}"
                expect_all_in_reach(tab, when)
                tab.run(f"""{button("Close")}.click()""")
                tab.run("""document.querySelectorAll(".toast-dismiss").forEach(it => it.click())""")


def breathe_without_web_audio(tab):
    tab.run("delete window.AudioContext")
    tab.press("Space")


def breathe_during_a_call(tab):
    tab.press("Space")
    tab.wait_until("the sound", lambda: not is_silent(tab))
    tab.run("audio.resume = () => Promise.reject(new DOMException()), 0")
    tab.press("Space")


def breathe_with_no_connection(tab):
    tab.connection.state = "down"
    tab.press("Space")


def play_with_full_storage(tab):
    tab.run("Storage.prototype.setItem = () => { throw new DOMException() }, 0")
    tab.press("Digit6")


TROUBLES = [
    (breathe_without_web_audio, "won't make the sound"),
    (breathe_during_a_call, "has paused the sound"),
    (breathe_with_no_connection, "didn't load"),
    (play_with_full_storage, "couldn't be saved"),
]


def no_warning_covers_or_shifts_a_control():
    for cause, words in TROUBLES:
        with open_tab("/", 44_100) as tab:
            places = {size: tab.run(PLACES) for size in each_window(tab)}
            cause(tab)
            tab.wait_for_text(words)
            for size in each_window(tab):
                expect((size, words, tab.run(PLACES)), (size, words, places[size]))
                expect((size, words, tab.run(CLASHES)), (size, words, []))


all_of_each_control_is_in_reach_at_every_size()
no_notice_of_the_transcript_covers_or_shifts_a_control()
no_warning_covers_or_shifts_a_control()
