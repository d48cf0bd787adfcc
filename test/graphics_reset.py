#!/usr/bin/env -S python3 -B
"""The crowd picture outlasts a restart of Chromium's GPU process, as in a driver's reset."""
import operator
import os
import pathlib
import struct
import sys

from support import chromium

FILE = "Thimble Lane.png"


def save(tab):
    tab.click("Save the picture")
    return tab.take_download(FILE)


def check_the_picture(tab, is_same_file):
    tab.ride_to_the_ending()
    saved = save(tab)
    assert struct.unpack(">II", saved[16:24]) == (1800, 1302)
    assert len(saved) > 100_000, "the saved picture is blank, which takes 50 KB"
    ending = tab.steady_screen()

    tab.reset_graphics()
    tab.expect_screen("the picture", ending)
    assert is_same_file(save(tab), saved), "a reset changed the saved picture"

    tab.reset_graphics(pressing="Save the picture")
    assert is_same_file(tab.take_download(FILE), saved), "saving in a reset gave another picture"

    tab.click("Show me how")
    tab.reset_graphics(pressing="Stop watching")
    tab.expect_screen("an ending that opened during a reset", ending)

    tab.click("Enlarge the crowd picture")
    tab.expect_survives_reset("the enlarged picture")
    tab.click("Close")
    tab.expect_screen("the picture behind the enlarged one", ending)
    assert is_same_file(save(tab), saved), "a reset while it was enlarged changed the saved picture"


if not chromium.PROGRAM:
    pathlib.Path(os.environ["SKIP_FILE"]).write_text("There's no Chromium.")
    sys.exit()

with chromium.open_site(os.environ["SITE"]) as tab:
    check_the_picture(tab, is_same_file=operator.eq)

# A browser may put a canvas on the GPU, whatever the page asks for.
with chromium.open_site(os.environ["SITE"]) as tab:
    tab.run("""
        const { getContext } = HTMLCanvasElement.prototype
        HTMLCanvasElement.prototype.getContext = function (kind) { return getContext.call(this, kind) }
    """)
    check_the_picture(tab, is_same_file=tab.look_alike)
