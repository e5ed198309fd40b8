#!/usr/bin/env python3
"""Breaks the connection under the built page in Chromium, and listens once it's back."""
import sys

sys.dont_write_bytecode = True
from browser import open_tab
from checking import expect
from listening import expect_change, is_silent, notes_in, play, wait_for_note
from transcript import letters

NOT_LOADED = "The sound didn't load. Check your connection, and take a breath to try again."
NO_WEB_AUDIO = "This browser won't make the sound here. It needs Web Audio, and an https address."


def warnings(tab):
    return tab.texts("[role=alert]")


def wait_for_warning(tab):
    tab.wait_until("a warning", lambda: warnings(tab))
    expect(warnings(tab), [NOT_LOADED])


def a_breath_brings_the_sound_once_the_connection_is_back():
    with open_tab("/", 44_100) as tab:
        tab.connection.state = "down"
        tab.press("Space")
        wait_for_warning(tab)
        for note in "ABc":
            play(tab, note)
        tab.press("Escape")
        tab.wait_for_text("Silent")

        tab.connection.state = "up"
        tab.press("Space")

        # The helpers keep the note going for as long as a slow machine needs to hear it.
        tab.click("Auto breath")
        tab.click("Auto arm")
        wait_for_note(tab, "c")
        expect(warnings(tab), [])
        expect(letters(tab), "LA B C")


def stall(tab):
    tab.connection.state = "stalled"
    tab.press("Space")
    tab.wait_until("a request", lambda: tab.connection.stalled)


def fail_three_times(tab):
    tab.connection.state = "down"
    for _ in range(3):
        tab.press("Space")
        wait_for_warning(tab)
        tab.wait_until("the try to end", lambda: tab.run("audio.state") == "closed")


def stall_until_warned(tab):
    stall(tab)
    wait_for_warning(tab)


def breathe(tab):
    tab.press("Space")


def breathe_and_fail_the_old_request(tab):
    breathe(tab)
    tab.connection.release(is_answered=False)


def breathe_and_answer_the_old_request(tab):
    breathe(tab)
    tab.connection.release(is_answered=True)


def answer_the_old_request(tab):
    tab.connection.release(is_answered=True)


def play_in_time(tab):
    tab.click("Learn")
    tab.click("Play in time")
    tab.click("Leave tune")


# How the connection fails, and all that happens once it's back.
OUTAGES = [
    (fail_three_times, breathe),
    (fail_three_times, play_in_time),
    (stall, breathe),
    (stall, breathe_and_fail_the_old_request),
    (stall, breathe_and_answer_the_old_request),
    (stall_until_warned, breathe),
    (stall_until_warned, answer_the_old_request),
]


def notes_from_the_first_sound(tab):
    samples = tab.record(0)

    def has_sounded():
        samples.extend(tab.record(0))
        return any(samples)

    tab.wait_until("the sound", has_sounded)
    samples.extend(tab.record(1))

    # The microphone also gets silence from any context that's waiting or closing.
    sound = [sample for sample in samples if sample]

    # The reeds take a moment to glide up to the bag's pressure, and are far flat until then.
    return notes_in(sound[tab.sample_rate // 10 :], tab.sample_rate)


def however_it_failed_the_pipe_comes_in_on_its_last_note_and_obeys():
    for outage, recovery in OUTAGES:
        with open_tab("/", 44_100) as tab:
            tab.click("Auto breath")
            tab.click("Auto arm")
            outage(tab)

            # The bag is kept up to pitch, so that any late note would be heard for what it is.
            tab.wait_for_text("Steady!")
            for note in "Gaf" * 4 + "B":
                play(tab, note, shift=True)
            tab.connection.state = "up"
            recovery(tab)

            names = (outage.__name__, recovery.__name__)
            expect((names, notes_from_the_first_sound(tab), warnings(tab)), (names, "B", []))
            expect_change(tab, "Bgcdc", shift=True)
            tab.slide("Volume", 0)
            tab.wait_until("the volume to go down", lambda: is_silent(tab))


def a_page_with_no_https_does_not_blame_the_connection():
    with open_tab("/", 44_100) as tab:
        tab.run("delete window.AudioWorkletNode, delete BaseAudioContext.prototype.audioWorklet")
        tab.run("window.AudioContext = Object.getPrototypeOf(AudioContext), 0")
        tab.press("Space")
        tab.wait_until("a warning", lambda: warnings(tab))
        expect(warnings(tab), [NO_WEB_AUDIO])


a_breath_brings_the_sound_once_the_connection_is_back()
however_it_failed_the_pipe_comes_in_on_its_last_note_and_obeys()
a_page_with_no_https_does_not_blame_the_connection()
