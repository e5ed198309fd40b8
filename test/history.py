#!/usr/bin/env python3
"""Goes Back and Forward between visits to the built page, which Chromium keeps alive meanwhile."""
import random
import sys
import time

sys.dont_write_bytecode = True
from browser import open_tab
from checking import expect
from listening import SCALE, play
from transcript import LETTERS, letters, wait_for_transcript

ELSEWHERE = "licenses.txt"


def play_all(tab, notes):
    wait_for_transcript(tab)
    for note in notes:
        play(tab, note)


def an_earlier_visit_shows_what_was_played_since():
    with open_tab("/", 44_100) as tab:
        home = tab.run("window.is_first_visit = true, location.href")
        tab.follow(home + ELSEWHERE)
        tab.follow(home)
        play_all(tab, "Acde")
        tab.go(-1)
        tab.go(-1)
        assert tab.run("window.is_first_visit"), "Chromium didn't keep the first visit"
        expect(letters(tab), "LA C D E")
        play_all(tab, "f")
        tab.go(1)
        tab.go(1)
        expect(letters(tab), "LA C D E F")
        tab.reload()
        expect(letters(tab), "LA C D E F")

        second = tab.open_another()
        second.visit(home)
        expect(letters(second), "")


def a_link_shares_the_tabs_transcript_and_its_clear():
    with open_tab("/", 44_100) as tab:
        play_all(tab, "GAB")
        tab.follow(tab.run("location.href") + "?from=chat#tune=A50_B50")
        play_all(tab, "fga")
        tab.go(-1)
        expect(letters(tab), "LG LA B F HG HA")
        tab.click("Clear")
        tab.go(1)
        expect(letters(tab), "")


def wherever_the_tab_goes_every_visit_shows_all_that_was_pressed_since_clear():
    draw = random.Random(1)
    with open_tab("/", 44_100) as tab:
        home = tab.run("location.href")
        tab.call("Page.resetNavigationHistory")
        pressed, cleared = [], []
        for step in range(120):
            history = tab.call("Page.getNavigationHistory")
            here, size = history["currentIndex"], len(history["entries"])
            others = [there - here for there in range(size) if 0 < abs(there - here) <= 2]
            move = draw.choice(["history"] * 5 + ["reload", "link", "link", "elsewhere"])
            if move == "history" and others:
                tab.go(draw.choice(others))
            elif move == "reload":
                tab.reload()
            else:
                tab.follow(f"{home}{ELSEWHERE if move == 'elsewhere' else ''}?{step}#tune=A50")
            if ELSEWHERE in tab.run("location.href"):
                continue

            # A visit that was left on the piper's transcript may stay on it, if yours hasn't changed.
            wait_for_transcript(tab)
            if "Back to yours" in tab.texts("button"):
                expect(tab.run("window.yours"), pressed)
                tab.click("Back to yours")
            expect((step, letters(tab)), (step, " ".join(pressed)))

            deed = draw.choice(["play"] * 6 + ["clear", "clear", "undo", "play back", "nothing"])
            if deed == "play":
                note = draw.choice(list(SCALE))
                play(tab, note)
                pressed.append(LETTERS[note])
            elif deed == "clear" and pressed:
                tab.click("Clear")
                pressed, cleared = [], pressed
            elif deed == "undo" and "Undo" in tab.texts("button"):
                tab.click("Undo")
                pressed, cleared = cleared + pressed, []
            elif deed == "play back" and pressed:
                tab.run(f"window.yours = {pressed}")
                tab.click("Play back")

            # Now and then, the page has time for the save that it makes in a pause.
            if step % 30 == 29:
                time.sleep(2.2)


an_earlier_visit_shows_what_was_played_since()
a_link_shares_the_tabs_transcript_and_its_clear()
wherever_the_tab_goes_every_visit_shows_all_that_was_pressed_since_clear()
