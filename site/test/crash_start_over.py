#!/usr/bin/env -S python3 -B
"""Start over can be undone after the browser is killed, with no further reload."""
import tempfile
import time

from chromium import Browser, serve_site

TILES = "[...document.querySelectorAll('.tile')].map(tile => tile.ariaLabel.split(': ')[1]).join()"

site = serve_site()
with tempfile.TemporaryDirectory(ignore_cleanup_errors=True) as profile:
    with Browser(profile) as browser:
        browser.visit(site)
        browser.click("My dance")

        # The empty dance reaches the disk now, and looks just like the one that the crash takes.
        time.sleep(7)
        for label in ["Add hop", "Add clap", "Add twirl", "Start over"]:
            browser.click(label)
        time.sleep(3)

    with Browser(profile) as browser:
        browser.visit(site)
        browser.wait_for("!document.querySelector('.tool:nth-last-child(2)').disabled")
        assert browser.value_of(TILES) == ""
        browser.click("Undo")
        browser.wait_for(f"{TILES} == 'hop,clap,twirl'")
