#!/usr/bin/env -S python3 -B
"""The street outlasts a reset of the graphics. Run `stet build` first, from the project's top."""
import sys

sys.path.append("test")
from support import chromium

with chromium.open_site("site/tmp/site") as tab:
    tab.expect_survives_reset("the menu")
    tab.click("Ride Thimble Lane")
    tab.click("Pause and aim")
    tab.expect_survives_reset("the street")
