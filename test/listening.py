"""Plays notes on a tab from browser.py, and names the notes in what it records."""
import itertools
import math

from checking import expect

# The nine notes in ABC notation, with their pitches in hertz.
SCALE = dict(zip("GABcdefga", [420, 480, 540, 600, 640, 720, 800, 840, 960]))


class Spectrum:
    """The pitches in a short stretch of sound, by Goertzel's method under a Hann window."""

    def __init__(self, samples, sample_rate):
        # There's nothing above 9 kHz, so a lower rate loses nothing.
        stride = sample_rate // 20_000
        self.sample_rate, samples = sample_rate / stride, samples[::stride]
        size = len(samples)
        self.samples = [it * (1 - math.cos(math.tau * i / size)) for i, it in enumerate(samples)]

    def strength(self, hertz):
        factor = 2 * math.cos(math.tau * hertz / self.sample_rate)
        last = before = 0
        for sample in self.samples:
            last, before = sample + factor * last - before, last
        return 2 * math.sqrt(abs(last**2 + before**2 - factor * last * before)) / len(self.samples)

    def likeness(self, hertz):
        """The drones can cancel a note's lowest harmonics, so this goes by the higher ones."""
        harmonics = [hertz * n for n in range(2, 10) if 1_200 < hertz * n < 4_000]
        return sum(map(self.strength, harmonics)) / math.sqrt(len(harmonics))


def notes_in(samples, sample_rate, window_ms=16, bends=(1,)):
    """The notes in order, with a dash where there's none. A change of note blurs a window, so a
    note has to win three in a row."""
    size = sample_rate * window_ms // 1000
    winners = []
    for start in range(0, len(samples) - size, size // 3):
        spectrum = Spectrum(samples[start : start + size], sample_rate)
        level, note = max(
            (spectrum.likeness(hertz * bend), note)
            for note, hertz in SCALE.items()
            for bend in bends
        )
        winners.append(note if level > 0.015 else "-")
    held = (note for note, run in itertools.groupby(winners) if len(list(run)) >= 3)
    return "".join(note for note, _ in itertools.groupby(held))


def latest(tab):
    return Spectrum(tab.record(0.1)[-tab.sample_rate // 10 :], tab.sample_rate)


def loudest_hertz(tab):
    """High A's pitch, which is taken from its third harmonic, clear of the drones."""
    spectrum = latest(tab)
    return max(range(940, 1020, 4), key=lambda hertz: spectrum.strength(3 * hertz))


def wait_for_note(tab, note):
    def is_held():
        return notes_in(tab.record(0.2)[-tab.sample_rate // 5 :], tab.sample_rate) == note

    tab.wait_until(f"the note {note} to be heard", is_held)


def is_silent(tab):
    return not any(tab.record(0.3))


def play(tab, note, shift=False):
    tab.press(f"Digit{list(SCALE).index(note) + 1}", shift)


def expect_change(tab, wanted, shift=False):
    """Plays the last of these notes, and expects to hear all of them, from the one before it."""
    samples = tab.record(0.1)[-tab.sample_rate // 10 :]
    play(tab, wanted[-1], shift)
    for _ in range(5):
        samples += tab.record(0.4)
        heard = notes_in(samples, tab.sample_rate)
        if len(heard) >= len(wanted):
            break
    expect(heard, wanted)


def strike_in_on_b(tab):
    play(tab, "B")
    tab.click("Auto breath")
    tab.click("Auto arm")
    tab.press("Space")
    tab.wait_for_text("Steady!")
    wait_for_note(tab, "B")
