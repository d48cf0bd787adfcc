#!/usr/bin/env -S python3 -B
"""The second half of a double click is ignored even where Stet's page wouldn't drop it."""
import json
import os
import pathlib
import sys

from support import chromium


def click_at(tab, x, y, count):
    for kind in ["mousePressed", "mouseReleased"]:
        tab.call("Input.dispatchMouseEvent", type=kind, x=x, y=y, button="left", clickCount=count)
    tab.run("new Promise(requestAnimationFrame)")


def click_on(tab, label, count):
    chromium.wait_for(label, lambda: tab.has_button(label))
    tab.run(f"{chromium.button(label)}.scrollIntoView({{ block: 'center' }})")
    box = json.loads(tab.run(f"JSON.stringify({chromium.button(label)}.getBoundingClientRect())"))
    click_at(tab, box["x"] + box["width"] / 2, box["y"] + box["height"] / 2, count)


if not chromium.PROGRAM:
    pathlib.Path(os.environ["SKIP_FILE"]).write_text("There's no Chromium.")
    sys.exit()

with chromium.open_site(os.environ["SITE"]) as tab:
    tab.ride_to_the_ending()
    for label in ["Show me how", "Stop watching"]:
        # The first half is in the window's corner, where there's no control.
        click_at(tab, 1, 1, count=1)
        click_on(tab, label, count=2)
        assert tab.has_button(label), f"the second half of a double click pressed {label}"

        click_on(tab, label, count=1)
        chromium.wait_for(f"a single click to press {label}", lambda: not tab.has_button(label))
