#!/usr/bin/env python3
"""Closes a door on the page's own sounds in Chromium, and measures each ear over four seconds."""
import concurrent.futures
import json
import pathlib
import sys

sys.dont_write_bytecode = True
from support.chromium import open_site

RECORDER = (pathlib.Path(__file__).parent / "support/recorder.js").read_text()
CHARACTERS = "splashing ticking humming crackling chiming chirping whooshing rumbling".split()
WORK_THE_DOOR = "ArrowUp " * 4 + "d " + "ArrowDown " * 4


def sound(character, low, high, row, loudness):
    return {
        "name": f"Row {row}",
        "at": {"x": 3, "y": row},
        "character": character,
        "loudness": loudness,
        "pitch": {"low": low, "high": high},
        "role": "background",
    }


def open_rooms(*sounds):
    """The door is in row 4, between North and South."""
    level = {
        "name": "Two rooms",
        "rooms": [
            {"name": "North", "floor": {"west": 1, "north": 1, "east": 5, "south": 3}},
            {"name": "South", "floor": {"west": 1, "north": 5, "east": 5, "south": 9}},
        ],
        "doors": [{"at": {"x": 3, "y": 4}}],
        "sounds": sounds,
        "stops": [],
    }
    return open_site(f"{RECORDER}\nlocalStorage.level = {json.dumps(json.dumps(level))}")


def expect_steady_and_no_louder(sounds, tries):
    """Listens at column 3, row 8. Each try is a press of L, closing the door and opening it."""
    opened, closed = [], []
    with open_rooms(*sounds) as tab:
        tab.press("ArrowLeft " * 12 + "ArrowDown " * 4)
        for _ in range(tries):
            for keys, heard in [("l", opened), (WORK_THE_DOOR, closed), (WORK_THE_DOOR, opened)]:
                tab.press(keys)
                heard.append(tab.evaluate("loudness()"))
            tab.press("l")

    story = f"{sounds[0]['character']}: open {opened}, and closed {closed}"
    for before, after in zip(zip(*opened), zip(*closed)):
        assert -60 < max(after) < min(before), f"closing the door made it louder, for {story}"
        assert max(before) - min(before) <= 1, f"the square varies, for {story}"
        assert max(after) - min(after) <= 1, f"the square varies, for {story}"


def expect_flat_behind():
    with open_rooms(sound("humming", 1, 1, 5, 46)) as tab:
        pitches = []
        for keys in ["ArrowLeft " * 12 + "ArrowDown " * 2 + "l", "ArrowUp " * 2, "ArrowDown " * 2]:
            tab.press(keys)
            pitches.append(tab.evaluate("hertz()"))

    assert pitches == [125, 118, 125], f"ahead, behind and ahead again, the hum was at {pitches} Hz"


def triplets(character):
    """One is beyond the door, one ahead of the listener, and one behind."""
    return [sound(character, 1, 2, row, 46) for row in [1, 5, 9]]


two_hums = [sound("humming", 1, 2, 1, 52), sound("humming", 1, 2, 5, 46)]
cases = [(two_hums, 2)] + [(triplets(character), 1) for character in CHARACTERS]

# Most of the time goes in waiting for the sound.
with concurrent.futures.ThreadPoolExecutor(6) as pool:
    runs = [pool.submit(expect_steady_and_no_louder, *case) for case in cases]
    for run in runs + [pool.submit(expect_flat_behind)]:
        run.result()
