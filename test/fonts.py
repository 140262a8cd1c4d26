#!/usr/bin/env python3
"""Checks the layout with the browser's larger fonts, which a page test has no way to choose."""
import pathlib
import sys

sys.dont_write_bytecode = True
from support.chromium import Tab

FIND_FAULTS = (pathlib.Path(__file__).parent / "support" / "faults.js").read_text()


def faults_in(tab, font, width, height, state):
    tab.resize(width, height)
    assert tab.evaluate("getComputedStyle(document.documentElement).fontSize") == f"{font}px"
    faults = tab.evaluate(FIND_FAULTS)
    return [f"font {font}, {width} by {height}, {state}: {', '.join(faults)}"] if faults else []


def check_window(font, width, height):
    with Tab(font) as tab:
        tab.open_paused(width, height, is_touch=False)
        faults = faults_in(tab, font, width, height, "at first")
        tab.press("a")
        tab.wait_for(".ant")
        return faults + faults_in(tab, font, width, height, "after A")


found = check_window(20, 800, 600) + check_window(20, 844, 390) + check_window(24, 960, 950)
sys.exit("\n".join(found) or None)
