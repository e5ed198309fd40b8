#!/usr/bin/env python3
"""Interrupts the built page's sound in Chromium, as a phone does for a call, and listens after."""
import sys

sys.dont_write_bytecode = True
from browser import open_tab
from listening import is_silent, strike_in_on_b

REFUSE_ONCE = """{
  const resume = AudioContext.prototype.resume
  AudioContext.prototype.resume = () => {
    AudioContext.prototype.resume = resume
    return Promise.reject(new DOMException("The device is busy", "InvalidStateError"))
  }
}"""


def the_pipe_can_be_stopped_after_the_browser_refuses_a_breath():
    with open_tab("/", 44_100) as tab:
        strike_in_on_b(tab)
        tab.run(REFUSE_ONCE)
        tab.press("Space")
        tab.wait_until("a warning", lambda: tab.run("!!document.querySelector('.warning')"))
        tab.press("Space")
        tab.press("Escape")
        tab.wait_for_text("Silent")
        assert any(is_silent(tab) for _ in range(10)), "it drones on, with an empty bag"


the_pipe_can_be_stopped_after_the_browser_refuses_a_breath()
