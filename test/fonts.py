#!/usr/bin/env python3
"""Checks the layout with the browser's larger fonts, which a page test has no way to choose."""
import math
import pathlib
import sys

sys.dont_write_bytecode = True
from support.chromium import Tab

FIND_FAULTS = (pathlib.Path(__file__).parent / "support" / "faults.js").read_text()


def faults_in(tab, font, width, height, state):
    tab.resize(width, height)
    assert tab.evaluate("getComputedStyle(document.documentElement).fontSize") == f"{font}px"
    faults = tab.evaluate(FIND_FAULTS)
    return [f"font {font}, {width} by {height}, {state}: {', '.join(faults)}"] if faults else []


def check_window(font, width, height):
    with Tab(font) as tab:
        tab.open_paused(width, height, is_touch=False)
        faults = faults_in(tab, font, width, height, "at first")
        tab.press("a")
        tab.wait_for(".ant")
        return faults + faults_in(tab, font, width, height, "after A")


def windows_for(font):
    """The least windows that README.md allows, and some on each side of a change of layout."""
    short, long = max(320, 16 * font), max(568, 32 * font)
    widths = [math.floor(ems * font) + more for ems in [27.5, 47.5, 57.5] for more in [0, 1]]
    heights = [short, 17 * font, math.ceil(31.25 * font) - 1, math.ceil(31.25 * font), long]
    sizes = [(width, height) for width in [short, long] + widths for height in heights]
    sizes += [(math.ceil(62.5 * font), math.ceil(42.5 * font)), (1280, 800), (1920, 950)]
    return [size for size in sizes if min(size) >= short and max(size) >= long]


def check_font(font, is_touch):
    faults = []
    with Tab(font) as tab:
        # No ant is near this corner, so it brings the longest message, which stays while F8 has
        # given it the focus.
        tab.open_paused(1600, 1000, is_touch)
        tab.click(3, 975)
        tab.wait_for(".toast")
        tab.press("F8")
        for state, keys, sign in [("at first", "", ".title"), ("visiting", "n", ".inspector"),
                                  ("with three painted", "aaa", ".ant.paint-blue")]:
            for key in keys:
                tab.press(key)
            tab.wait_for(sign)
            for width, height in windows_for(font):
                faults += faults_in(tab, font, width, height, state)
            tab.wait_for(".toast")
    return faults


found = check_window(20, 800, 600) + check_window(20, 844, 390) + check_window(24, 960, 950)
for font, is_touch in [(16, True), (18, False), (20, True), (24, True), (24, False)]:
    found += check_font(font, is_touch)
sys.exit("\n".join(found) or None)
