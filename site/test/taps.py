#!/usr/bin/env -S python3 -B
"""A touch is one tap when it's held on the browser's own clock, which a page test doesn't move."""
import time

from chromium import element, fresh_browser

SHIFT = 8


def touch(selector, rest, slide, modifiers=0):
    target = element(selector)
    browser.value_of(f"{target}.scrollIntoView({{block: 'nearest'}})")
    box = browser.box_of(target)
    x, y = box["x"] + 10, box["y"] + 10
    for kind, at in [("touchStart", x), ("touchMove", x + slide)]:
        browser.call("Input.dispatchTouchEvent", type=kind, touchPoints=[{"x": at, "y": y}],
                     modifiers=modifiers)
    time.sleep(rest)

    # A real screen asks for a menu during a long press, and an emulated one doesn't.
    menu = "new PointerEvent('contextmenu', {bubbles: true, cancelable: true})"
    assert rest < 0.5 or not browser.value_of(f"{target}.dispatchEvent({menu})")
    browser.call("Input.dispatchTouchEvent", type="touchEnd", touchPoints=[], modifiers=modifiers)

    # A click that made it two taps would come a moment later.
    time.sleep(0.3)


def tiles(selector=""):
    return "".join(move[0] for move in browser.moves_on(f".tile{selector}"))


with fresh_browser() as browser:
    browser.resize(1024, 768, is_mobile=True)
    browser.call("Emulation.setTouchEmulationEnabled", enabled=True)
    browser.visit("hshcwhshc---end")
    for way in [(0, 0), (0.3, 0), (0.8, 0), (1.5, 12), (0, 17), (0, 23)]:
        browser.value_of("document.querySelector('#timeline').scrollLeft = 0")
        touch("#tile-pip-3", *way)
        touch("#tile-pip-4", *way, modifiers=SHIFT)
        assert tiles("[aria-pressed=true]") == "cw", (way, tiles("[aria-pressed=true]"))
        for button, moves in [(".piece.move-twirl", "t"), (".use", "hshc")]:
            touch(button, *way)
            assert tiles() == f"hshcw{moves}hshc", (way, tiles())
            browser.click("Undo")
