#!/usr/bin/env -S python3 -B
"""Where the browser refuses the clipboard, the sheet says so, and its words can be selected."""
from chromium import button, element, fresh_browser

WORDS = "Pip: step and turn right 4 times.\nLuna: wait 3 times, hop, clap."
STATUS = "document.querySelector('dialog [role=status]').textContent"


def open_sheet():
    browser.visit("srsrsrsr--wwwhc-end")
    browser.click("In words")
    browser.wait_for("document.querySelector('dialog')?.getAnimations().length == 0")


def selected():
    return browser.value_of("getSelection().toString().trim()")


with fresh_browser() as browser:
    for is_unsanitized in [False, True]:
        browser.call("Browser.setPermission", setting="denied",
                     permission={"name": "clipboard-write", "allowWithoutSanitization": is_unsanitized})
    open_sheet()
    browser.tap(button("Copy"))
    browser.wait_for(f"{STATUS} == 'Select the words to copy them.'")
    assert browser.value_of("document.querySelector('#sentences').innerText") == WORDS
    browser.call("Input.dispatchKeyEvent", type="keyDown", key="a", modifiers=2, commands=["selectAll"])
    assert selected() == WORDS, selected()

    # A drag that selects the words may end outside the sheet, which mustn't shut it or lose them.
    open_sheet()
    first = browser.box_of(element(".sentence"))
    below = browser.value_of("innerHeight - 2")
    for kind, y in [("mousePressed", first["y"] + 9), ("mouseMoved", first["bottom"] + 30),
                    ("mouseMoved", below), ("mouseReleased", below)]:
        x = first["x"] + 1 if kind == "mousePressed" else first["right"] - 1
        browser.mouse_at(kind, x, y)
    assert selected() == WORDS, selected()

    # A page that isn't served securely has no navigator.clipboard, and Stet copies in the old way.
    open_sheet()
    browser.call("Browser.setPermission", setting="granted", permission={"name": "clipboard-read"})
    browser.value_of("window.real = navigator.clipboard; delete Navigator.prototype.clipboard")
    browser.tap(button("Copy"))
    browser.wait_for(f"{STATUS} == 'Copied!'")
    copied = browser.value_of("real.readText()")
    assert copied == WORDS, copied
