#!/usr/bin/env python3
"""Breaks the connection under the built page in Chromium, and listens once it's back."""
import sys

sys.dont_write_bytecode = True
from browser import open_tab
from listening import expect, play, wait_for_note

NOT_LOADED = "The sound didn't load. Check your connection, and take a breath to try again."


def warnings(tab):
    return tab.texts("[role=alert]")


def wait_for_warning(tab):
    tab.wait_until("a warning", lambda: warnings(tab))
    expect(warnings(tab), [NOT_LOADED])


def a_breath_brings_the_sound_once_the_connection_is_back():
    with open_tab("/", 44_100) as tab:
        tab.connection.state = "down"
        tab.press("Space")
        wait_for_warning(tab)
        for note in "ABc":
            play(tab, note)
        tab.press("Escape")
        tab.wait_for_text("Silent")

        tab.connection.state = "up"
        tab.press("Space")
        tab.wait_for_text("Steady!")
        wait_for_note(tab, "c")
        expect(warnings(tab), [])
        expect(tab.texts(".melody text"), ["LA", "B", "C"])


a_breath_brings_the_sound_once_the_connection_is_back()
