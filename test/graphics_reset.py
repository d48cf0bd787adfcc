#!/usr/bin/env -S python3 -B
"""Restarts Chromium's GPU process, as a driver's reset does. Stet's own test tabs can't."""
import os
import pathlib
import struct
import sys
import time

from support import chromium
from support.chromium import wait_for

FILE = "Thimble Lane.png"


def reset_graphics(tab, pressing=None):
    """Presses that button in the half second for which the graphics are gone."""
    press = f"{chromium.button(pressing)}.click()" if pressing else ""

    # A canvas of the test's own tells when the page loses its graphics, and gets them back.
    tab.run(f"""
        window.witness = document.createElement("canvas")
        witness.getContext("2d").fillRect(0, 0, 10, 10)
        witness.oncontextlost = () => setTimeout(() => {{ {press} }})
        witness.oncontextrestored = () => witness.isBack = true
        new Promise(requestAnimationFrame)
    """)
    tab.call("Browser.crashGpuProcess")
    wait_for("the graphics to come back", lambda: tab.run("witness.isBack"))


def screen(tab):
    return tab.call("Page.captureScreenshot")["data"]


def steady_screen(tab):
    def if_steady():
        first = screen(tab)
        time.sleep(0.5)
        return screen(tab) == first and first

    return wait_for("the screen to keep still", if_steady)


def expect_screen(tab, name, expected):
    wait_for(f"{name} to come back", lambda: screen(tab) == expected)


def expect_survives(tab, name):
    before = steady_screen(tab)
    reset_graphics(tab)
    expect_screen(tab, name, before)


def save(tab):
    tab.click("Save the picture")
    return tab.take_download(FILE)


def check_every_screen(tab):
    expect_survives(tab, "the menu")
    tab.click("Ride Thimble Lane")
    tab.click("Pause and aim")
    expect_survives(tab, "the street")

    # An empty basket hurries the float to the ending.
    tab.click("Ride on")
    for _ in range(15):
        tab.click("Pause and aim")
        tab.click("Throw")

    saved = save(tab)
    assert struct.unpack(">II", saved[16:24]) == (1800, 1302)
    assert len(saved) > 100_000, "the saved picture is blank, which takes 50 KB"
    ending = steady_screen(tab)
    expect_survives(tab, "the picture")
    assert save(tab) == saved, "a reset changed the saved picture"

    reset_graphics(tab, pressing="Save the picture")
    assert tab.take_download(FILE) == saved, "saving during a reset gave another picture"

    tab.click("Show me how")
    reset_graphics(tab, pressing="Stop watching")
    expect_screen(tab, "an ending that opened during a reset", ending)

    tab.click("Enlarge the crowd picture")
    expect_survives(tab, "the enlarged picture")
    tab.click("Close")
    expect_screen(tab, "the picture behind the enlarged one", ending)
    assert save(tab) == saved, "a reset while it was enlarged changed the saved picture"


if not chromium.PROGRAM:
    pathlib.Path(os.environ["SKIP_FILE"]).write_text("There's no Chromium.")
    sys.exit()

with chromium.open_site(os.environ["SITE"]) as tab:
    check_every_screen(tab)
