#!/usr/bin/env -S python3 -B
"""What comes out of the page's audio, which the page tests replace with a fake."""
import time

from chromium import button, element, fresh_browser

# Notes the event that each start or waking of the audio came in, and listens to its output.
EAVESDROPPER = """
window.heard = { wakings: [], notes: 0 };
window.AudioContext = class extends AudioContext {
  constructor(...options) {
    super(...options);
    heard.wakings.push(window.event?.type);
    window.audio = this;
    this.ear = new AnalyserNode(this, { fftSize: 16384 });
  }

  resume() {
    heard.wakings.push(window.event?.type);
    return window.refuses ? new Promise(() => {}) : super.resume();
  }
};

const { connect } = AudioNode.prototype, { start } = AudioScheduledSourceNode.prototype;
AudioNode.prototype.connect = function (target, ...rest) {
  if (target instanceof AudioDestinationNode) connect.call(this, this.context.ear);
  return connect.call(this, target, ...rest);
};

AudioScheduledSourceNode.prototype.start = function (...times) {
  heard.notes += 1;
  return start.apply(this, times);
};

const samples = new Float32Array(16384);
window.loudness = () => {
  window.audio?.ear.getFloatTimeDomainData(samples);
  return Math.max(...samples);
};
"""
IS_AUDIBLE = "loudness() > 0.02"
PLAY, SOUND = element("button.play"), button("Sound")


def forget():
    browser.value_of("window.heard = { wakings: [], notes: 0 }")


def suspend():
    browser.value_of("audio.suspend()")
    browser.wait_for("audio.state == 'suspended'")
    forget()


def wait_for_beat(number):
    browser.wait_for(f"document.querySelector('#beat').textContent.match(/\\d+/)?.[0] >= {number}")


def check_wakes(what, *steps):
    """A browser may allow sound only while it's handling the tap or the key press itself."""
    for step, *arguments in steps:
        step(*arguments)
    wakings = browser.value_of("heard.wakings")
    assert wakings and wakings[0] in ["click", "keydown", "pointerup"], (what, wakings)
    browser.wait_for("audio.state == 'running'")


with fresh_browser() as browser:
    browser.call("Page.enable")
    browser.call("Page.addScriptToEvaluateOnNewDocument", source=EAVESDROPPER)
    browser.resize(1400, 900)

    # Each move but a wait reaches the output.
    for move in "sblrhtc":
        browser.visit(f"{move * 48}---end")
        browser.tap(PLAY)
        browser.wait_for(IS_AUDIBLE)

    # So does Showtime, and again after the browser has suspended the audio.
    browser.click("Showtime")
    browser.visit()
    browser.tap(PLAY)
    browser.wait_for(IS_AUDIBLE)
    browser.tap(PLAY)
    browser.wait_for("loudness() < 0.001")
    suspend()
    browser.tap(PLAY)
    browser.wait_for(f"audio.state == 'running' && {IS_AUDIBLE}")

    # With Sound off, no note is played.
    browser.tap(SOUND)
    browser.tap(button("Back to the start"))
    forget()
    browser.tap(PLAY)
    wait_for_beat(3)
    assert browser.value_of("heard.notes") == 0

    # So does whatever else sets the dancers moving, and it starts the audio if there's none yet.
    tap, press, drag = browser.tap, browser.press, browser.drag
    check_wakes("Sound", (suspend,), (tap, SOUND))
    for what, *steps in [
        ("Play", (tap, PLAY)),
        ("its key", (press, "p")),
        ("a move", (tap, button("Add hop"))),
        ("its key", (press, "c")),
    ]:
        browser.visit()
        check_wakes(what, *steps)

    for what, *steps in [
        ("a move's key", (press, "t")),
        ("Undo", (tap, button("Undo"))),
        ("Redo", (tap, button("Redo"))),
        ("a tile", (tap, element("#tile-bo-2"))),
        ("an arrow", (press, "ArrowRight")),
        ("Again", (tap, button("Again"))),
        ("Swap", (tap, button("Swap")), (tap, button("Swap for clap"))),
        ("Swap by key", (tap, button("Swap")), (press, "ArrowDown"), (press, "Enter")),
        ("a line", (tap, element("#script-pip .call"))),
        ("One more time", (tap, element("#script-bo .top")), (suspend,),
         (tap, button("One more time"))),
        ("a band", (tap, element("#lane-pip .band"))),
        ("a routine's +", (tap, element(".use"))),
        ("a drag from the palette", (drag, button("Add step"), element("#tile-bo-0"))),
        ("a drag of a tile", (drag, element("#tile-bo-4"), element("#tile-bo-8"))),
        ("Show me", (tap, button("Show me"))),
        ("Change it", (tap, button("Change it"))),
    ]:
        check_wakes(what, (suspend,), *steps)

    # If the browser won't wake it, notes don't pile up to sound all at once, and Play asks again.
    browser.value_of("window.refuses = true")
    suspend()
    tap(button("Back to the start"))
    tap(PLAY)
    wait_for_beat(5)
    forget()
    wait_for_beat(7)
    assert browser.value_of("heard.notes") == 0
    browser.value_of("window.refuses = false")
    check_wakes("Play, after a refusal", (tap, PLAY), (tap, PLAY))
