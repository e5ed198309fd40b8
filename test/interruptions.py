#!/usr/bin/env python3
"""Interrupts the built page's sound in Chromium, as a phone does for a call, and listens after."""
import sys

sys.dont_write_bytecode = True
from browser import open_tab
from listening import expect_change, is_silent, strike_in_on_b, wait_for_note

# What a browser may answer, when it's asked to resume the sound in the middle of a call.
REFUSAL = """Promise.reject(new DOMException("The device is busy", "InvalidStateError"))"""
NO_ANSWER = "new Promise(() => {})"
EMPTY_PROMISE = "Promise.resolve()"


def is_warned(tab):
    return tab.run("""!!document.querySelector(".warning")""")


def breathe_during_a_call(tab, answer):
    tab.run(f"audio.suspend(); audio.resume = () => (delete audio.resume, {answer})")
    tab.wait_until("the sound to be suspended", lambda: tab.run("audio.state") == "suspended")
    tab.press("Space")
    tab.wait_until("the answer", lambda: tab.run("""!Object.hasOwn(audio, "resume")"""))


def the_pipe_can_be_stopped_after_the_browser_refuses_a_breath():
    with open_tab("/", 44_100) as tab:
        strike_in_on_b(tab)
        breathe_during_a_call(tab, REFUSAL)
        tab.wait_until("a warning", lambda: is_warned(tab))
        tab.press("Space")
        tab.press("Escape")
        tab.wait_for_text("Silent")
        assert any(is_silent(tab) for _ in range(10)), "it drones on, with an empty bag"


def whatever_the_browser_answered_the_next_breath_brings_back_a_pipe_that_obeys():
    with open_tab("/", 44_100) as tab:
        strike_in_on_b(tab)
        tab.click("Light")
        for answer in NO_ANSWER, EMPTY_PROMISE, REFUSAL:
            # What's asked for during the call counts too.
            breathe_during_a_call(tab, answer)
            tab.slide("Volume", 0)
            tab.press("Space")
            assert any(is_silent(tab) for _ in range(10)), f"the volume is ignored after {answer}"
            tab.slide("Volume", 60)
            wait_for_note(tab, "B")
            expect_change(tab, "BGB")
            tab.wait_until("the warning to go", lambda: not is_warned(tab))

        tab.hide()
        tab.wait_until("the hidden tab to be silent", lambda: is_silent(tab))


the_pipe_can_be_stopped_after_the_browser_refuses_a_breath()
whatever_the_browser_answered_the_next_breath_brings_back_a_pipe_that_obeys()
