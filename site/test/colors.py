#!/usr/bin/env -S python3 -B
"""What the page says by color alone, which a page test can't see."""
import itertools
import math
import re

from chromium import element, fresh_browser

MOVES = ["step", "back", "left", "right", "hop", "twirl", "clap", "wait"]
PHRASES = ["sltb", "brcl", "lhwr", "rtsh", "hcbt", "twlc", "csrw", "wbhs"]
LOOKS = {
    "light": {"name": "prefers-color-scheme", "value": "light"},
    "dark": {"name": "prefers-color-scheme", "value": "dark"},
    "high contrast": {"name": "forced-colors", "value": "active"},
}


def style_of(selector, name="backgroundColor", part=""):
    return browser.value_of(f"getComputedStyle({element(selector)}, '{part}').{name}")


def rgb(color):
    return [int(part) for part in re.findall(r"\d+", color)]


def contrast_with_white(color):
    light = [((part / 255 + 0.055) / 1.055) ** 2.4 for part in rgb(color)]
    return 1.05 / (0.2126 * light[0] + 0.7152 * light[1] + 0.0722 * light[2] + 0.05)


with fresh_browser() as browser:
    browser.visit("sblrhtcw-hhh-ccc-end")
    browser.wait_for("document.querySelector('#tile-pip-7.move-wait')")
    for look, feature in LOOKS.items():
        # Without motion, no color is caught on its way to another.
        stillness = {"name": "prefers-reduced-motion", "value": "reduce"}
        browser.call("Emulation.setEmulatedMedia", features=[feature, stillness])

        for mark in ["#playhead", "#caret"]:
            assert style_of(mark) not in [style_of(".editor"), "rgba(0, 0, 0, 0)"], (look, mark)
        assert style_of(".band.now") != style_of(".band:not(.now)"), look
        assert style_of(".count.dancer-bo") != style_of(".count.dancer-luna"), look
        assert style_of(".lit .line", "boxShadow") != "none", look
        assert style_of(".instruction:not(.lit) .line", "boxShadow") == "none", look

        # The chosen line and its tiles have a dashed border, which a lit line lacks.
        browser.click("step")
        browser.wait_for("document.querySelector('.chosen')")
        for it, border in [(".chosen", "dashed"), (".marked", "dashed"), (".lit .line:not(.chosen)", "none")]:
            assert style_of(it, "outlineStyle", part="::before") == border, (look, it)

        # In high contrast the moves go by their pictures.
        if look != "high contrast":
            colors = [style_of(f".piece.move-{move}") for move in MOVES]
            assert len(set(colors)) == len(MOVES), look
            for place in [".tile", ".line"]:
                assert [style_of(f"{place}.move-{move}") for move in MOVES] == colors, (look, place)

    # Each of eight routines has its own color, which is on its card, its calls and its bands.
    browser.visit(f"{''.join(PHRASES)}-{''.join(reversed(PHRASES))}--end")
    browser.wait_for("document.querySelector('#routine-7')")
    for look in ["light", "dark"]:
        browser.call("Emulation.setEmulatedMedia", features=[LOOKS[look], stillness])
        tints = [style_of(f"#routine-{routine} header") for routine in range(8)]
        assert [style_of(f".call.tint-{tint}") for tint in range(8)] == tints, look
        assert len({style_of(f".band.tint-{tint}:not(.round)", "getPropertyValue('--band')")
                    for tint in range(8)}) == 8, look
        assert all(contrast_with_white(tint) >= 4.5 for tint in tints), look
        for one, other in itertools.combinations(tints, 2):
            assert math.dist(rgb(one), rgb(other)) > 60, (look, one, other)
