#!/usr/bin/env python3
"""Shares tunes from the built page in Chromium, whose clipboard is made to fail."""
import random
import re
import sys

sys.dont_write_bytecode = True
from browser import open_tab
from checking import expect
from listening import SCALE, play
from transcript import letters

REFUSAL = """Promise.reject(new DOMException("Write permission denied", "NotAllowedError"))"""

# What a page may find at navigator.clipboard.
WORKING = "{ writeText: async text => { window.copied = text } }"
REFUSING = f"{{ writeText: () => {REFUSAL} }}"
THROWING = "{ writeText() { throw new TypeError() } }"
MISSING = "undefined"
UNDECIDED = "{ writeText: () => new Promise((_, reject) => { window.refuse = reject }) }"

# How a link marks each accent.
MARKS = {"Light": "", "Firm": ".", "Heavy": "!"}

FIELD = """document.querySelector(".sheet input")"""


def share(tab, clipboard):
    tab.run(f"""
      window.copied = null
      Object.defineProperty(navigator, "clipboard", {{ value: {clipboard}, configurable: true }}), 0
    """)
    tab.click("Share")


def presses_in(link):
    return re.sub(r"\d", "", link.split("#tune=")[1]).split("_")


def link_in_field(tab):
    return tab.run(f"{FIELD}?.value")


def wait_for_selected_link(tab):
    tab.wait_for_text("This browser wouldn't copy the link.")
    link = link_in_field(tab)
    assert link, "there's no link to copy by hand"
    assert tab.run(f"document.activeElement == {FIELD}"), "the field hasn't got the focus"
    expect(tab.run("getSelection().toString()"), link)
    return link


def a_refused_link_is_shown_to_be_copied_by_hand():
    with open_tab("/", 44_100) as tab:
        for note in "ABc":
            play(tab, note)
        share(tab, REFUSING)
        link = wait_for_selected_link(tab)
        expect(tab.run(f"{FIELD}.labels[0].textContent.includes('by hand')"), True)

        play(tab, "d")
        expect(letters(tab), "LA B C D")
        expect(link_in_field(tab), link)

        tab.visit(link)
        tab.wait_for_text("Someone has sent you a tune of 3 notes.")
        tab.click("Hear it")
        tab.wait_for_text("Groaning")
        expect(letters(tab), "LA B C")


def whatever_the_clipboard_does_share_gives_a_link_to_what_was_pressed():
    draw = random.Random(1)
    clipboards = [WORKING, REFUSING, THROWING, MISSING]
    with open_tab("/", 44_100) as tab:
        pressed = []

        def press_one():
            accent, note = draw.choice(list(MARKS)), draw.choice(list(SCALE))
            tab.click(accent)
            play(tab, note)
            pressed.append(MARKS[accent] + note)

        def clear():
            tab.click("Clear")
            pressed.clear()
            press_one()

        def play_back():
            tab.click("Play back")
            tab.click("Back to yours")

        def press_escape():
            tab.press("Escape")

        press_one()
        for clipboard in draw.choices(clipboards, k=40):
            share(tab, clipboard)
            if clipboard == WORKING:
                tab.wait_until("a copy", lambda: tab.run("copied"))
                link, shown = tab.run("copied"), None
            else:
                link = shown = wait_for_selected_link(tab)
            expect(presses_in(link), pressed)

            # Nothing changes the field but its own button, or the next Share.
            deeds = [press_one, press_one, clear, play_back, press_escape]
            for deed in draw.choices(deeds, k=draw.randrange(4)):
                deed()
                expect(link_in_field(tab), shown)
            if shown and draw.random() < 0.3:
                tab.click("Close")
                expect(link_in_field(tab), None)


def a_slow_clipboard_holds_up_no_later_share_and_adds_no_later_note():
    with open_tab("/", 44_100) as tab:
        play(tab, "A")
        share(tab, UNDECIDED)
        play(tab, "B")
        share(tab, UNDECIDED)
        play(tab, "c")
        tab.run("refuse(new DOMException())")
        expect(presses_in(wait_for_selected_link(tab)), [".A", ".B"])


def the_field_cannot_be_edited_and_leaves_the_pipe_its_keys():
    with open_tab("/", 44_100) as tab:
        play(tab, "A")
        share(tab, MISSING)
        link = wait_for_selected_link(tab)
        tab.call("Input.insertText", text="x")
        tab.press("Space")
        tab.wait_for_text("Steady!")
        tab.press("KeyD")
        tab.press("Escape")
        expect(tab.texts(".reading"), ["Groaning"])
        expect(letters(tab), "LA B")
        expect(wait_for_selected_link(tab), link)


a_refused_link_is_shown_to_be_copied_by_hand()
whatever_the_clipboard_does_share_gives_a_link_to_what_was_pressed()
a_slow_clipboard_holds_up_no_later_share_and_adds_no_later_note()
the_field_cannot_be_edited_and_leaves_the_pipe_its_keys()
