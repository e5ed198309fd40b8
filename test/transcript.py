"""Reads the transcript that a tab from browser.py is showing."""
from listening import SCALE

# The letters that the page writes under each of the nine notes.
LETTERS = dict(zip(SCALE, "LG LA B C D E F HG HA".split()))


def wait_for_transcript(tab):
    tab.wait_until("the transcript", lambda: tab.run("""!!document.querySelector(".sheet")"""))


def letters(tab):
    """The letters under the melody notes, as in "LA B C"."""
    wait_for_transcript(tab)
    return " ".join(tab.texts(".melody text"))
