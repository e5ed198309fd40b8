#!/usr/bin/env python3
"""Plays the built page in Chromium, and listens to what reaches the speaker.

It waits for what it expects, and measures time in samples, so that a slow machine only slows it.
"""
import sys

sys.dont_write_bytecode = True
from browser import open_tab
from checking import expect
from listening import (
    expect_change, is_silent, latest, loudest_hertz, notes_in, play, strike_in_on_b, wait_for_note,
)

READING = """document.querySelector(".reading").textContent"""
OPACITIES = """[...document.querySelectorAll(".melody")].map(it => getComputedStyle(it).opacity)"""


def the_sound_follows_the_player():
    with open_tab("/", 44_100) as tab:
        # The first breath sounds the note that was fingered before it, over the drones.
        strike_in_on_b(tab)
        assert latest(tab).strength(120) > 0.015, "there's no bass drone"

        tab.click("Light")
        for before, note in zip("BGABcdefg", "GABcdefga"):
            expect_change(tab, before + note)

        # A half doubling, a strike between two equal notes, and a taorluath.
        expect_change(tab, "acdc", shift=True)
        expect_change(tab, "cGc")
        expect_change(tab, "cGdGeA", shift=True)

        tab.slide("Volume", 0)
        tab.wait_until("the volume to go down", lambda: is_silent(tab))
        tab.slide("Volume", 60)
        wait_for_note(tab, "A")

        # A hard squeeze takes high A over 30 cents sharp.
        expect_change(tab, "Aa")
        tab.slide("Arm", 100)
        tab.wait_until("the pitch to rise", lambda: loudest_hertz(tab) > 976)
        tab.click("Auto arm")
        tab.wait_until("the pitch to come back", lambda: loudest_hertz(tab) == 960)

        # A key still sounds in the groan, whose first moments are up to a semitone flat.
        groan = tab.record(0.1)[-tab.sample_rate // 10 :]
        tab.press("Escape")
        play(tab, "G")
        tab.wait_for_text("Silent")
        groan += tab.record(0)
        expect(notes_in(groan, tab.sample_rate, bends=(1, 0.985, 0.97, 0.955))[:2], "aG")

        # After it, a key makes no sound, and is written as faintly as the one before any breath.
        tab.wait_until("the groan to end", lambda: is_silent(tab))
        play(tab, "d")
        assert is_silent(tab) and is_silent(tab), "a key sounded with no air"
        expect(tab.run(OPACITIES), ["0.4"] + ["1"] * 14 + ["0.4"])


def hear_link(tab, window_ms=16):
    tab.click("Hear it")
    samples = tab.record(0)

    def has_ended():
        samples.extend(tab.record(0.1))
        return tab.run(READING) in ("Groaning", "Silent")

    tab.wait_until("the tune to end", has_ended)
    return notes_in(samples, tab.sample_rate, window_ms)


def the_quickest_link_loses_no_note_at_192_khz():
    # These are 200 birls, each of which asks for 10 ms, and then a long note.
    with open_tab("/#tune=A20_" + "!A1_" * 200 + "e200", 192_000) as tab:
        strike_in_on_b(tab)
        expect(hear_link(tab, window_ms=8)[:803], "BA" + "GAGA" * 200 + "e")


def the_piper_plays_plain_but_for_a_repeat():
    with open_tab("/#tune=!A40_!c40_!c40_!d40_!e200", 48_000) as tab:
        strike_in_on_b(tab)
        tab.click("Remove ornaments")
        expect(hear_link(tab)[:7], "BAcGcde")


def a_browser_without_web_audio_is_told_so():
    with open_tab("/", 48_000) as tab:
        tab.run("delete window.AudioContext")
        tab.press("Space")
        tab.wait_for_text("This browser won't make the sound here.")


the_sound_follows_the_player()
the_quickest_link_loses_no_note_at_192_khz()
the_piper_plays_plain_but_for_a_repeat()
a_browser_without_web_audio_is_told_so()
