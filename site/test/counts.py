#!/usr/bin/env -S python3 -B
"""The loops' counts have room of their own. A page test skips the animation that clears it."""
from chromium import fresh_browser

# Scrolls a box to each of some places, and lists what's wrong there.
FAULTS = """async (box, places) => {
  const all = selector => [...box.querySelectorAll(selector)];
  const rect = element => element.getBoundingClientRect();
  const overlap = (a, b) => Math.min(a.right, b.right) - Math.max(a.left, b.left) > 0
    && Math.min(a.bottom, b.bottom) - Math.max(a.top, b.top) > 1;
  const faults = all(".count").length ? [] : ["there's no count"];
  for (const place of places ?? [box.scrollTop]) {
    box.scrollTop = place;
    for (let frame = 0; frame < 2; frame++) await new Promise(requestAnimationFrame);
    const feet = all(".foot:has(.count)").filter(foot => overlap(rect(foot), rect(box)));
    for (const it of all(".words, .count")) {
      const is_under = area => feet.some(foot => !foot.contains(it) && overlap(rect(foot), area));
      if (overlap(rect(it), rect(box)) && is_under(rect(it))) faults.push(`${it.textContent} is covered at ${place}`);
      if (rect(it).height == 0 && !is_under(rect(it.parentElement))) faults.push(`${it.textContent} has gone at ${place}`);
    }
  }
  return faults;
}"""
DEEP = "hhhchhhcthhhchhhctw" * 2
LONG = ("sblrhtcwsr" * 2 + "h") * 2


def open_at(link, time, width, height):
    browser.resize(width, height)
    browser.visit(link)
    browser.value_of(f"""const slider = document.querySelector("[aria-label=Playhead]");
        slider.value = {time * 20};
        slider.dispatchEvent(new Event("input", {{ bubbles: true }}))""")
    browser.wait_for("document.querySelector('.program').getAnimations({ subtree: true })"
                     ".every(it => it.timeline != document.timeline)")


def faults_in(box, places="null"):
    return browser.value_of(f"({FAULTS})(document.querySelector('{box}'), {places})")


with fresh_browser() as browser:
    for motion in ["no-preference", "reduce"]:
        browser.call("Emulation.setEmulatedMedia",
                     features=[{"name": "prefers-reduced-motion", "value": motion}])
        open_at("hhhsctblrwsbhcltrwcs" * 2 + "---end", 29.5, 1366, 650)
        assert faults_in("#script-pip") == [], motion

    for box, link in [
        ("#script-pip", f"{DEEP}---end"),
        ("#script-pip", f"w{LONG}t---end"),

        # All three dancers are in the same loops, so their counts may need more than one row.
        ("#routines", f"{LONG}twlc-{LONG}hbtr-{LONG}-end"),
        ("#routines", f"{DEEP}-{DEEP}-{DEEP}-end"),
    ]:
        for size in [(360, 740), (640, 900), (1024, 768), (1366, 650), (1920, 900)]:
            open_at(link, 1.5, *size)
            faults = faults_in(box, list(range(0, 200, 11)))
            assert faults == [], (link, size, faults)
