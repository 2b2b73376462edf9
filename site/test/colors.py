#!/usr/bin/env -S python3 -B
"""What the page says by color alone, which a page test can't see."""
import json
import tempfile

from chromium import Browser, serve_site

MOVES = ["step", "back", "left", "right", "hop", "twirl", "clap", "wait"]
LOOKS = {
    "light": {"name": "prefers-color-scheme", "value": "light"},
    "dark": {"name": "prefers-color-scheme", "value": "dark"},
    "high contrast": {"name": "forced-colors", "value": "active"},
}


def style_of(selector, name="backgroundColor"):
    element = f"document.querySelector({json.dumps(selector)})"
    return browser.value_of(f"getComputedStyle({element}).{name}")


site = serve_site()
with tempfile.TemporaryDirectory(ignore_cleanup_errors=True) as profile, Browser(profile) as browser:
    browser.visit(f"{site}?dance=sblrhtcw-hhh-ccc-end")
    browser.wait_for("document.querySelector('#tile-pip-7.move-wait')")
    for look, feature in LOOKS.items():
        # Without motion, no color is caught on its way to another.
        stillness = {"name": "prefers-reduced-motion", "value": "reduce"}
        browser.call("Emulation.setEmulatedMedia", features=[feature, stillness])

        for mark in ["#playhead", "#caret"]:
            assert style_of(mark) not in [style_of(".editor"), "rgba(0, 0, 0, 0)"], (look, mark)
        assert style_of(".band.now") != style_of(".band:not(.now)"), look
        assert style_of(".count.dancer-bo") != style_of(".count.dancer-luna"), look
        assert style_of(".lit .line", "boxShadow") != "none", look
        assert style_of(".instruction:not(.lit) .line", "boxShadow") == "none", look

        # In high contrast the moves go by their pictures.
        if look != "high contrast":
            colors = [style_of(f".piece.move-{move}") for move in MOVES]
            assert len(set(colors)) == len(MOVES), look
            for place in [".tile", ".line"]:
                assert [style_of(f"{place}.move-{move}") for move in MOVES] == colors, (look, place)
