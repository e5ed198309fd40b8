#!/usr/bin/env python3
"""Goes Back and Forward between visits to the built page, which Chromium keeps alive meanwhile."""
import sys

sys.dont_write_bytecode = True
from browser import Tab, open_tab
from listening import expect, play

ELSEWHERE = "licenses.txt"


def letters(tab):
    tab.wait_for_text("Slow motion")
    return " ".join(tab.texts(".melody text"))


def play_all(tab, notes):
    tab.wait_for_text("Slow motion")
    for note in notes:
        play(tab, note)


def an_earlier_visit_shows_what_was_played_since():
    with open_tab("/", 44_100) as tab:
        home = tab.run("window.is_first_visit = true, location.href")
        tab.follow(home + ELSEWHERE)
        tab.follow(home)
        play_all(tab, "Acde")
        tab.go(-1)
        tab.go(-1)
        assert tab.run("window.is_first_visit"), "Chromium didn't keep the first visit"
        expect(letters(tab), "LA C D E")
        play_all(tab, "f")
        tab.go(1)
        tab.go(1)
        expect(letters(tab), "LA C D E F")
        tab.reload()
        expect(letters(tab), "LA C D E F")

        second = Tab(tab.commands, tab.replies, tab.sample_rate)
        second.visit(home)
        expect(letters(second), "")


def a_link_shares_the_tabs_transcript_and_its_clear():
    with open_tab("/", 44_100) as tab:
        play_all(tab, "GAB")
        tab.follow(tab.run("location.href") + "?from=chat#tune=A50_B50")
        play_all(tab, "fga")
        tab.go(-1)
        expect(letters(tab), "LG LA B F HG HA")
        tab.click("Clear")
        tab.go(1)
        expect(letters(tab), "")


an_earlier_visit_shows_what_was_played_since()
a_link_shares_the_tabs_transcript_and_its_clear()
