#!/usr/bin/env python3
"""Plays in time on the built page in Chromium, and listens for the drum."""
import sys

sys.dont_write_bytecode = True
from browser import open_tab
from checking import expect
from listening import is_silent, strike_in_on_b

RATE = 48_000

# On a busy machine the audio's clock falls behind the page's. This reports the two as keeping step,
# so that the taps can be measured in samples.
STEADY_CLOCKS = """
delete audio.getOutputTimestamp
window.clocks = audio.getOutputTimestamp()
audio.getOutputTimestamp = () => clocks
"""

# Low A goes down on the fifth tap, and the page is too busy to notice until it would be late.
BUSY_KEY = """
new MutationObserver((_, observer) => {
  if (!document.querySelector(".count svg")) return
  observer.disconnect()
  const key = new KeyboardEvent("keydown", { code: "Digit2", bubbles: true })
  while (performance.now() < key.timeStamp + 250);
  document.querySelector("main").dispatchEvent(key)
}).observe(document.querySelector(".guide"), { childList: true, subtree: true })
"""

# The clocks part by 100 ms before the second tap, and Esc is pressed once the fourth has been sent.
SLIP_AND_ESCAPE = """
let taps = 0
audio.getOutputTimestamp = () => {
  const escape = new KeyboardEvent("keydown", { code: "Escape", bubbles: true })
  if (++taps == 2) clocks.performanceTime += 100
  if (taps == 4) setTimeout(() => document.querySelector("main").dispatchEvent(escape))
  return clocks
}
"""

# The sound is paused with the second tap on its way, and comes back before the fourth is sent.
PHONE_CALL = """{
  let taps = 0
  audio.getOutputTimestamp = () => {
    if (++taps == 2) {
      audio.suspend()
      setTimeout(() => audio.resume(), 1300)
      delete audio.getOutputTimestamp
    }
    return clocks
  }
}"""


def taps_in(samples):
    """In milliseconds from the first. Only the snares have anything far above 9 kHz."""
    for _ in range(8):
        samples = [(after - before) / 2 for before, after in zip(samples, samples[1:])]
    starts = []
    for position, sample in enumerate(samples):
        if abs(sample) > 0.005 and (not starts or position > starts[-1] + RATE // 10):
            starts.append(position)
    return [round((start - starts[0]) * 1000 / RATE) for start in starts]


def choose(tab, label, value):
    tab.run(f"""{{
      const choice = [...document.querySelectorAll("label")]
        .find(it => it.textContent.startsWith("{label}")).control
      choice.value = "{value}"
      choice.dispatchEvent(new Event("change", {{ bubbles: true }}))
    }}""")


def begin_run(tab, mischief=""):
    tab.run(STEADY_CLOCKS + mischief)
    tab.record(0)
    tab.click("Play in time")


def a_busy_page_moves_neither_the_beat_nor_a_key(tab):
    choose(tab, "Part", "1")
    choose(tab, "Speed", "half")
    begin_run(tab, BUSY_KEY)
    tab.wait_for_text("missed.")
    expect(tab.texts(".verdicts span"), ["on time"] + ["missed"] * 6)
    expect(taps_in(tab.record(0) + tab.record(2)), [960 * beat for beat in range(12)])


def the_drum_follows_the_page_if_the_clocks_part_and_stops_when_abandoned(tab):
    begin_run(tab, SLIP_AND_ESCAPE)
    tab.wait_for_text("Silent")
    expect(taps_in(tab.record(0) + tab.record(1)), [0, 860, 1_820])


def taps_that_fall_while_the_sound_is_paused_are_left_out(tab):
    begin_run(tab, PHONE_CALL)
    tab.wait_for_text("missed.")
    expect(len(taps_in(tab.record(0) + tab.record(1))), 10)


def the_drum_obeys_the_volume(tab):
    tab.slide("Volume", 0)
    tab.wait_until("the volume to go down", lambda: is_silent(tab))
    begin_run(tab)
    tab.wait_until("the count to end", lambda: tab.texts(".count svg"))
    assert not any(tab.record(2)), "the drum sounded with no volume"


with open_tab("/", RATE) as tab:
    strike_in_on_b(tab)
    tab.click("Learn")
    a_busy_page_moves_neither_the_beat_nor_a_key(tab)
    the_drum_follows_the_page_if_the_clocks_part_and_stops_when_abandoned(tab)
    taps_that_fall_while_the_sound_is_paused_are_left_out(tab)
    the_drum_obeys_the_volume(tab)
