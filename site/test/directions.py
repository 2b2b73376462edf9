#!/usr/bin/env -S python3 -B
"""The words round a name are drawn from left to right, whichever way the name goes."""
import json

from chromium import fresh_browser

# The first sentence's letters, in the order that they're drawn.
DRAWN = """{
    const text = document.querySelector('.sentence').firstChild, range = new Range()
    const letters = text.data.split('').map((letter, at) => {
        range.setStart(text, at)
        range.setEnd(text, at + 1)
        return [range.getBoundingClientRect(), letter]
    })
    letters.filter(([box]) => box.width > 0).sort(([a], [b]) => a.x - b.x).map(it => it[1]).join('')
}"""

# Text that's pasted may hold unseen marks, which set the direction of all that follows.
MARKS = "\u200e\u200f\u061c\u202a\u202b\u202c\u202d\u202e\u2066\u2067\u2068\u2069"
NAMES = ["רקוד", "مرحبا", "רקוד 2", "2 רקוד!"] + [f"{mark}רקוד" for mark in MARKS]

with fresh_browser() as browser:
    browser.resize(1366, 768)
    browser.visit("hshchshchshc-hshc--end")
    for name in NAMES:
        browser.value_of("document.querySelector('.routine .title').click()")
        browser.wait_for("document.activeElement.matches('dialog input')")
        browser.value_of("document.activeElement.select()")
        browser.call("Input.insertText", text=name)
        browser.click("Save")
        browser.wait_for(f"document.querySelector('.routine h3').textContent == {json.dumps(name)}")
        browser.wait_for("!document.querySelector('dialog')")
        browser.click("In words")
        browser.wait_for("document.querySelector('.sentence')")
        drawn = browser.value_of(DRAWN)
        assert drawn.startswith('Pip: do the "') and drawn.endswith('" routine 3 times.'), ascii(drawn)
        assert sorted(drawn.split('"')[1].strip(MARKS)) == sorted(name.strip(MARKS)), ascii(drawn)
        browser.click("Close")
        browser.wait_for("!document.querySelector('dialog')")
