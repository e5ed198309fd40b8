#!/usr/bin/env python3
"""Shares tunes from the built page in Chromium, whose clipboard is made to fail."""
import sys

sys.dont_write_bytecode = True
from browser import open_tab
from listening import expect, play

REFUSING = """navigator.clipboard.writeText = navigator.clipboard.write =
  () => Promise.reject(new DOMException("Write permission denied", "NotAllowedError"))"""

FIELD = """document.querySelector(".sheet input")"""


def link_in_field(tab):
    return tab.run(f"{FIELD}?.value")


def wait_for_selected_link(tab):
    tab.wait_for_text("This browser wouldn't copy the link.")
    link = link_in_field(tab)
    assert link, "there's no link to copy by hand"
    assert tab.run(f"document.activeElement == {FIELD}"), "the field hasn't got the focus"
    expect(tab.run("getSelection().toString()"), link)
    return link


def a_refused_link_is_shown_to_be_copied_by_hand():
    with open_tab("/", 44_100) as tab:
        tab.run(REFUSING)
        for note in "ABc":
            play(tab, note)
        tab.click("Share")
        link = wait_for_selected_link(tab)
        expect(tab.run(f"{FIELD}.labels[0].textContent.includes('by hand')"), True)

        play(tab, "d")
        expect(tab.texts(".melody text"), ["A", "B", "C", "D"])
        expect(link_in_field(tab), link)

        tab.visit(link)
        tab.wait_for_text("Someone has sent you a tune of 3 notes.")
        tab.click("Hear it")
        tab.wait_for_text("Groaning")
        expect(tab.texts(".melody text"), ["A", "B", "C"])


a_refused_link_is_shown_to_be_copied_by_hand()
