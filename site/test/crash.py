#!/usr/bin/env -S python3 -B
"""A child's work outlasts a browser that's killed, as when a laptop's battery runs out."""
import contextlib
import time

from chromium import Browser, button, new_profile


@contextlib.contextmanager
def crash_after(labels, seconds):
    """Clicks these in My dance, kills the browser that much later, and opens the page again."""
    with new_profile() as profile:
        with Browser(profile) as browser:
            browser.visit()
            browser.click("My dance")

            # Chromium writes a site's first change to disk after five seconds, and then waits a
            # minute. So it's the empty dance that reaches the disk.
            time.sleep(7)
            for label in labels:
                browser.click(label)
            time.sleep(seconds)

        with Browser(profile) as browser:
            browser.visit()
            yield browser


with crash_after(["Add hop"] * 3, seconds=10) as browser:
    browser.click("My dance")
    browser.wait_for("document.querySelector('#score').textContent == '3 moves in 2 lines'")

# Start over can be undone with no further reload, though it left the dance just as it is on disk.
with crash_after(["Add hop", "Add clap", "Add twirl", "Start over"], seconds=3) as browser:
    browser.wait_for(f"!{button('Undo')}.disabled")
    assert browser.moves_on() == []
    browser.click("Undo")
    browser.wait_for("document.querySelector('.tile')")
    assert browser.moves_on() == ["hop", "clap", "twirl"], browser.moves_on()
