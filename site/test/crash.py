#!/usr/bin/env -S python3 -B
"""A dance outlasts a browser that's killed, as when a laptop's battery runs out."""
import tempfile
import time

from chromium import Browser, serve_site

site = serve_site()
with tempfile.TemporaryDirectory(ignore_cleanup_errors=True) as profile:
    with Browser(profile) as browser:
        browser.visit(site)
        browser.click("My dance")

        # Chromium writes a site's first change to disk after five seconds, and then waits a minute.
        time.sleep(7)
        for _ in range(3):
            browser.click("Add hop")
        time.sleep(10)

    with Browser(profile) as browser:
        browser.visit(site)
        browser.click("My dance")
        browser.wait_for("document.querySelector('#score').textContent == '3 moves in 2 lines'")
