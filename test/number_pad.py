#!/usr/bin/env python3
"""Plays the built page in Chromium from the number pad, which a page test has no keys for."""
import sys

sys.dont_write_bytecode = True
from browser import open_tab
from checking import expect
from transcript import LETTERS, letters

SHIFT, CONTROL = 8, 2

# What the pad's 0 to 9 mean with Num Lock off, and their virtual key codes.
UNLOCKED = [
    ("Insert", 45), ("End", 35), ("ArrowDown", 40), ("PageDown", 34), ("ArrowLeft", 37),
    ("Clear", 12), ("ArrowRight", 39), ("Home", 36), ("ArrowUp", 38), ("PageUp", 33),
]

ARM = """[aria-label="Arm"]"""
VOLUME = """[aria-label="Volume"]"""
KEY = """[aria-label="Play D"]"""


def hold(tab, code, key, key_code, text="", repeats=0, modifiers=0):
    """Sends all that a real key does, so that the browser acts on it unless the page prevents it."""
    event = dict(code=code, key=key, windowsVirtualKeyCode=key_code, modifiers=modifiers)
    event["isKeypad"] = code.startswith("Numpad")
    for count in range(repeats + 1):
        tab.call("Input.dispatchKeyEvent", type="keyDown", text=text, autoRepeat=count > 0, **event)
    tab.call("Input.dispatchKeyEvent", type="keyUp", **event)


def pad(tab, digit, num_lock=True, **options):
    meaning = (str(digit), 96 + digit, str(digit)) if num_lock else UNLOCKED[digit]
    hold(tab, f"Numpad{digit}", *meaning, **options)


def focus(tab, selector):
    tab.run(f"document.querySelector('{selector}').focus()")


def sliders(tab):
    return [tab.run(f"document.querySelector('{it}').value") for it in (ARM, VOLUME)]


def the_pad_plays_with_num_lock_on_or_off():
    with open_tab("/", 44_100) as tab:
        for digit in 1, 2, 0, 8, 9:
            pad(tab, digit)
        expect(letters(tab), "LG LA HG HA")

        pad(tab, 4, num_lock=False)
        expect(sliders(tab), ["40", "60"])
        pad(tab, 6, num_lock=False, repeats=5)
        expect(sliders(tab), ["40", "60"])
        expect(letters(tab), "LG LA HG HA C E")

        pad(tab, 5, modifiers=SHIFT)
        expect(tab.run("""document.getElementById("entry-6").ariaLabel"""), "Throw to D, unheard")


def wherever_the_focus_is_a_held_key_writes_one_note_and_moves_no_slider():
    with open_tab("/", 44_100) as tab:
        written = []
        for selector in "main", ARM, VOLUME, KEY:
            focus(tab, selector)
            for digit, letter in enumerate(LETTERS.values(), 1):
                pad(tab, digit, repeats=2)
                pad(tab, digit, num_lock=False, repeats=2)
                hold(tab, f"Digit{digit}", str(digit), 48 + digit, str(digit), repeats=2)
                written += [letter] * 3
                expect((letters(tab), sliders(tab)), (" ".join(written), ["40", "60"]))

        hold(tab, "Enter", "Enter", 13, "\r", repeats=2)
        expect(letters(tab), " ".join(written + ["D"]))


def a_shortcut_on_the_pad_neither_plays_nor_moves_the_arm():
    with open_tab("/", 44_100) as tab:
        focus(tab, ARM)
        for digit in range(1, 10):
            pad(tab, digit, num_lock=False, modifiers=CONTROL)
            expect((letters(tab), sliders(tab)), ("", ["40", "60"]))


def its_other_keys_play_nothing_even_when_a_melody_key_has_the_focus():
    with open_tab("/", 44_100) as tab:
        focus(tab, KEY)
        pad(tab, 0)
        pad(tab, 0, num_lock=False)
        for name, key, key_code in [
            ("Multiply", "*", 106), ("Add", "+", 107), ("Subtract", "-", 109),
            ("Decimal", ".", 110), ("Divide", "/", 111),
        ]:
            hold(tab, f"Numpad{name}", key, key_code, key)
        hold(tab, "NumpadEnter", "Enter", 13, "\r")
        expect(letters(tab), "")


the_pad_plays_with_num_lock_on_or_off()
wherever_the_focus_is_a_held_key_writes_one_note_and_moves_no_slider()
a_shortcut_on_the_pad_neither_plays_nor_moves_the_arm()
its_other_keys_play_nothing_even_when_a_melody_key_has_the_focus()
