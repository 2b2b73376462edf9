#!/usr/bin/env -S python3 -B
"""An open sheet of words takes in the edits that its tab slept through. A page test can't sleep."""
import json

from chromium import fresh_browser


def wait_for_words(words):
    browser.wait_for(f"document.querySelector('#sentences')?.innerText == {json.dumps(words)}")


with fresh_browser() as browser:
    other = browser.session
    browser.visit("h---end")
    sleeper = browser.new_tab()
    browser.visit("h---end")
    browser.click("In words")
    wait_for_words("Pip: hop.")

    browser.call("Page.setWebLifecycleState", state="frozen")
    browser.session = other
    browser.click("Add clap")
    browser.wait_for("document.querySelector('#score').textContent == '2 moves in 2 lines'")
    browser.session = sleeper
    browser.call("Page.setWebLifecycleState", state="active")
    wait_for_words("Pip: hop, clap.")
