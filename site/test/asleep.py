#!/usr/bin/env -S python3 -B
"""An open sheet of words takes in the edits that its tab slept through. A page test can't sleep."""
import json
import tempfile

from chromium import Browser, serve_site


def wait_for_words(words):
    browser.wait_for(f"document.querySelector('#sentences')?.innerText == {json.dumps(words)}")


site = serve_site()
with tempfile.TemporaryDirectory(ignore_cleanup_errors=True) as profile, Browser(profile) as browser:
    other = browser.session
    browser.visit(f"{site}?dance=h---end")
    browser.wait_for("location.search == ''")
    sleeper = browser.new_tab()
    browser.visit(f"{site}?dance=h---end")
    browser.wait_for("location.search == ''")
    browser.click("In words")
    wait_for_words("Pip: hop.")

    browser.call("Page.setWebLifecycleState", state="frozen")
    browser.session = other
    browser.click("Add clap")
    browser.wait_for("document.querySelector('#score').textContent == '2 moves in 2 lines'")
    browser.session = sleeper
    browser.call("Page.setWebLifecycleState", state="active")
    wait_for_words("Pip: hop, clap.")
