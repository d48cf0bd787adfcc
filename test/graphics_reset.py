#!/usr/bin/env -S python3 -B
"""Restarts Chromium's GPU process, as a driver's reset does. Stet's own test tabs can't."""
import os
import pathlib
import struct
import sys

from support import chromium
from support.chromium import wait_for


def reset_graphics(tab):
    # A canvas of the test's own tells when the page has heard of the reset.
    tab.run("""{
        window.witness = document.createElement("canvas")
        witness.getContext("2d").fillRect(0, 0, 10, 10)
        witness.oncontextlost = () => witness.wasLost = true
        witness.oncontextrestored = () => witness.isBack = true
    }""")
    tab.run("new Promise(requestAnimationFrame)")
    tab.call("Browser.crashGpuProcess")
    wait_for("the graphics to be lost", lambda: tab.run("witness.wasLost"))


def wait_for_graphics(tab):
    wait_for("the graphics to come back", lambda: tab.run("witness.isBack"))


def screen(tab):
    return tab.call("Page.captureScreenshot")["data"]


def save(tab):
    tab.click("Save the picture")
    return tab.take_download("Thimble Lane.png")


def ride_to_the_ending(tab):
    tab.click("Ride Thimble Lane")
    for _ in range(15):
        tab.click("Pause and aim")
        tab.click("Throw")
    wait_for("the ending", lambda: tab.run("document.querySelector('#portrait') != null"))


def check_the_ending(tab):
    shown, saved = screen(tab), save(tab)
    assert struct.unpack(">II", saved[16:24]) == (1800, 1302)
    assert len(saved) > 100_000, "the saved picture is blank, which takes 50 KB"

    reset_graphics(tab)
    wait_for_graphics(tab)
    wait_for("the picture to come back", lambda: screen(tab) == shown)
    assert save(tab) == saved, "the saved picture has changed"


if not chromium.PROGRAM:
    pathlib.Path(os.environ["SKIP_FILE"]).write_text("There's no Chromium.")
    sys.exit()

with chromium.open_site(os.environ["SITE"]) as tab:
    ride_to_the_ending(tab)
    check_the_ending(tab)
