#!/usr/bin/env -S python3 -B
"""A drop may miss the timeline by a little. A page test's mouse can't leave the window."""
from chromium import element, fresh_browser

for below, luna in [(6, ["hop", "wait"]), (20, ["wait"])]:
    with fresh_browser() as browser:
        browser.resize(1366, 900)
        browser.visit("hct--w-end")
        hop, timeline = browser.box_of(element("#tile-pip-0")), browser.box_of(element("#timeline"))
        x = hop["x"] + 8
        browser.mouse_at("mousePressed", x, hop["y"] + 15)
        for kind in ["mouseMoved", "mouseMoved", "mouseReleased"]:
            browser.mouse_at(kind, x, timeline["bottom"] + below)

        browser.wait_for(f"!{element('#tile-pip-2')}")
        tracks = [browser.moves_on(f"#lane-{name} .tile") for name in ["pip", "bo", "luna"]]
        assert tracks == [["clap", "twirl"], [], luna], (below, tracks)
