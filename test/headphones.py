#!/usr/bin/env python3
"""Listens to the sample in Chromium, and measures what comes out for each ear."""
import math
import pathlib
import sys

sys.dont_write_bytecode = True
from support.chromium import open_site

SOURCES = {"ticking": "Hall clock", "steady": "Fountain"}


def expect_playing(tab, *wanted, never_above=1.0):
    """Each sound is given as its name, gain and pan."""
    peak, tones = tab.evaluate("measure()")
    assert peak <= never_above, f"on the way, the sound swelled to {peak}"
    playing = []
    for tone, left, right in tones:
        # This undoes the equal-power law by which Web Audio shares a sound between the ears.
        gain, pan = math.hypot(left, right), math.atan2(right, left) * 4 / math.pi - 1
        if gain > 0.001:
            playing.append((SOURCES[tone], round(gain, 3), round(pan, 2)))

    assert playing == list(wanted), f"measured {playing}, and not {list(wanted)}"


meter = (pathlib.Path(__file__).parent / "support/meter.js").read_text()
with open_site(first_script=meter) as tab:
    # Off the route, at column 15, row 4, the listener faces north.
    tab.press("l")
    clock, fountain = ("Hall clock", 0.186, 0.95), ("Fountain", 0.077, -0.89)
    expect_playing(tab, clock, fountain, never_above=0.186 + 0.077)

    # Close door 1, come back, and then open it again.
    tab.press("ArrowDown " * 2 + "ArrowLeft " * 4 + "d " + "ArrowRight " * 4 + "ArrowUp " * 2)
    expect_playing(tab, clock)
    tab.press("ArrowDown " * 2 + "ArrowLeft " * 4 + "d ArrowUp")

    # Step 16 is at column 15, row 6, and faces east. The sounds are at 44.0 and 40.4 dB there.
    tab.press("n " * 16)
    expect_playing(tab, ("Hall clock", 0.158, -0.71), ("Fountain", 0.105, 0.0))

    tab.press("l")
    expect_playing(tab, never_above=0.158 + 0.105)
