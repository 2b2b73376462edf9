#!/usr/bin/env -S python3 -B
"""A touch is one tap when it's held on the browser's own clock, which a page test doesn't move."""
import json
import tempfile
import time

from chromium import Browser, serve_site

SHIFT = 8


def touch(selector, rest, slide, modifiers=0):
    element = f"document.querySelector({json.dumps(selector)})"
    browser.value_of(f"{element}.scrollIntoView({{block: 'nearest'}})")
    box = browser.value_of(f"{element}.getBoundingClientRect().toJSON()")
    x, y = box["x"] + 10, box["y"] + 10
    for kind, at in [("touchStart", x), ("touchMove", x + slide)]:
        browser.call("Input.dispatchTouchEvent", type=kind, touchPoints=[{"x": at, "y": y}],
                     modifiers=modifiers)
    time.sleep(rest)

    # A real screen asks for a menu during a long press, and an emulated one doesn't.
    menu = "new PointerEvent('contextmenu', {bubbles: true, cancelable: true})"
    assert rest < 0.5 or not browser.value_of(f"{element}.dispatchEvent({menu})")
    browser.call("Input.dispatchTouchEvent", type="touchEnd", touchPoints=[], modifiers=modifiers)

    # A click that made it two taps would come a moment later.
    time.sleep(0.3)


def tiles(selector=""):
    return browser.value_of(f"""[...document.querySelectorAll(".tile{selector}")]
        .map(tile => tile.ariaLabel.split(": ")[1][0]).join("")""")


site = serve_site()
with tempfile.TemporaryDirectory(ignore_cleanup_errors=True) as profile, Browser(profile) as browser:
    browser.call("Emulation.setDeviceMetricsOverride", width=1024, height=768, deviceScaleFactor=1,
                 mobile=True)
    browser.call("Emulation.setTouchEmulationEnabled", enabled=True)
    browser.visit(f"{site}?dance=hshcwhshc---end")
    browser.wait_for("location.search == ''")
    for way in [(0, 0), (0.3, 0), (0.8, 0), (1.5, 12), (0, 17), (0, 23)]:
        browser.value_of("document.querySelector('#timeline').scrollLeft = 0")
        touch("#tile-pip-3", *way)
        touch("#tile-pip-4", *way, modifiers=SHIFT)
        assert tiles("[aria-pressed=true]") == "cw", (way, tiles("[aria-pressed=true]"))
        for button, moves in [(".piece.move-twirl", "t"), (".use", "hshc")]:
            touch(button, *way)
            assert tiles() == f"hshcw{moves}hshc", (way, tiles())
            browser.click("Undo")
