// A press on a move, a tile or a routine's + is one tap. These run in a real browser.
import random
import test_tabs { BrowserTab, css, open_tab, wait }
import ./page_helpers {
  blank_page, carry_to, choose, chosen, pick_up, selected, tap_in, touch_screen_at, track, tracks,
}

with test_tabs

fn each_touch_screen_at(address: Str) -> BrowserTab {
  (width, height) = each((390, 800), (1024, 768))
  touch_screen_at(address, width: width, height: height)
}

// The finger rests, and then slides to the right.
fn touch(tab: BrowserTab, target: Str, rest: Duration = 0s, slide: F64 = 0.0) {
  tab.finger_down(target, 10.0, 10.0)
  wait(rest)
  if slide > 0.0 { tab.finger_move(target, 10.0 + slide, 10.0) }
  tab.finger_up()
}

fn touch_in_each_way(tab: BrowserTab, target: Str) {
  (rest, slide) = each((0s, 0.0), (300ms, 0.0), (800ms, 0.0), (0s, 17.0), (0s, 23.0))
  touch(tab, target, rest: rest, slide: slide)
}

test "a slow or slipped touch on a move adds it once" {
  set_time_limit(120s)
  tab = each_touch_screen_at("/?dance=hct---end")
  touch_in_each_way(tab, "Add hop")
  expect track(tab, :pip) == "hcth"
  tab.tap("Undo")
  expect track(tab, :pip) == "hct" and tab.is_disabled("Undo")
}

test "a slow or slipped touch on a tile selects it" {
  set_time_limit(120s)
  tab = each_touch_screen_at("/?dance=hctsl---end")
  touch_in_each_way(tab, "Pip, beat 2: clap")
  tab.tap("Remove")
  expect track(tab, :pip) == "htsl"
}

test "a slow touch on a move goes after the chosen line once in each place" {
  tab = each_touch_screen_at("/?dance=hhhct-hhhctw-hhhcthhhcthhhct-end")
  tab.tap(css("#routine-0 .line", text: "clap"))
  touch(tab, "Add step", rest: 300ms)
  expect tracks(tab) == ["hhhcst", "hhhcstw", "hhhcsthhhcsthhhcst"]
}

test "a tap that slips a little still adds one move" {
  tab = blank_page()
  pick_up(tab, "Add hop")
  tab.pointer_up()
  expect track(tab, :pip) == "h"
}

test "a tap that slips toward the timeline still goes to the chosen dancer" {
  tab = blank_page()
  tab.resize(1440, 900)
  tap_in(tab, :luna, "c")
  tab.point_at("Add hop", 25.0, 42.0)
  tab.pointer_down()
  tab.point_at("Add hop", 25.0, 53.0)
  tab.pointer_up()
  expect track(tab, :pip) == "" and track(tab, :luna) == "ch"
}

test "a slipped tap on a move or a tile does what a tap does, from any corner and in any direction" {
  set_time_limit(120s)
  tab = blank_page()
  tab.resize(1440, 900)
  tap_in(tab, :bo, "sct")
  (target, moves, beat) = each(("Bo, beat 2: clap", "sct", 2), ("Add hop", "scth", 4))
  box = tab.bounding_box(target)
  for (x, y) in [(4.0, 4.0), (box.width - 4.0, box.height - 4.0)] {
    for (across, down) in [(18.0, 0.0), (-18.0, 0.0), (0.0, 18.0), (0.0, -18.0)] {
      tab.click("Add moves to Bo")
      tab.point_at(target, x, y)
      tab.pointer_down()
      tab.point_at(target, x + across, y + down)
      tab.pointer_up()
      expect track(tab, :pip) == "" and track(tab, :bo) == moves and selected(tab, :bo) == [beat]
      if moves != "sct" { tab.click("Undo") }
    }
  }
}

test "a slipped tap on a move or a + goes after the chosen line, but a drag ends the choice" {
  tab = open_tab("/?dance=hshcwhshc-ttt--end")
  choose(tab, "script-bo", "twirl")
  for target in ["Add clap", "Add Boing"] {
    tab.point_at(target, 5.0, 5.0)
    tab.pointer_down()
    tab.point_at(target, 15.0, 15.0)
    tab.pointer_up()
  }

  expect track(tab, :bo) == "tchshc".repeat(3) and chosen(tab) == "do Boing"
  pick_up(tab, "Add wait")
  carry_to(tab, :luna, 0.0)
  expect chosen(tab) == ""
  tab.pointer_up()
  expect track(tab, :bo) == "tchshc".repeat(3) and track(tab, :luna) == "w"
}

fn click_and_slip(tab: BrowserTab, target: Str, slide: F64) {
  tab.point_at(target, 10.0, 10.0)
  tab.pointer_down()
  tab.point_at(target, 10.0 + slide, 10.0)
  tab.pointer_up()
}

test "a click that slips on a tile of a selected stretch selects just that tile" {
  tab = open_tab("/?dance=srsrsrsr---end")
  tab.click(css(".line", text: "repeat 4"))
  click_and_slip(tab, "Pip, beat 4: turn right", each(6.0, 23.0))
  tab.click("Remove")
  expect track(tab, :pip) == "srssrsr"
}

test "a Shift-click that slips stretches the selection" {
  tab = open_tab("/?dance=hctslbr---end")
  tab.click("Pip, beat 2: clap")
  tab.key_down("shift")
  click_and_slip(tab, "Pip, beat 6: step back", each(6.0, 23.0))
  tab.key_up("shift")
  tab.click("Remove")
  expect track(tab, :pip) == "hr"
}

// It starts `x` and `y` pixels into its target, and is held both before and after it slides.
data Press {
  is_finger: Bool,
  x: F64,
  y: F64,
  across: F64,
  down: F64,
  before: Duration,
  after: Duration,
}

// Most start at an edge, where the smallest slip leaves the target.
fn drawn_press(seed: Int, width: F64, height: F64) -> Press {
  var rng = random.new(seed)
  holds = [0s, 0s, 300ms, 800ms]
  slide = [0.0, 3.0, 6.0, 12.0, 17.0, 23.0][rng.below(6)]
  (across, down) = [(1.0, 0.0), (-1.0, 0.0), (0.0, 1.0), (0.0, -1.0), (0.6, -0.8)][rng.below(5)]
  (x, y) = [(0.5, 0.5), (0.05, 0.5), (0.95, 0.5), (0.5, 0.05), (0.5, 0.95)][rng.below(5)]
  Press {
    is_finger: rng.below(2) == 0,
    x: x * width,
    y: y * height,
    across: across * slide,
    down: down * slide,
    before: holds[rng.below(4)],
    after: holds[rng.below(4)],
  }
}

// A tile that's lifted moves aside, so the slide is measured on the page.
fn make(tab: BrowserTab, target: Str, press: Press) {
  (box, page) = (tab.bounding_box(target), css(".studio"))
  (x, y) = (box.x + press.x, box.y + press.y)
  if press.is_finger {
    tab.finger_down(page, x, y)
  } else {
    tab.point_at(page, x, y)
    tab.pointer_down()
  }

  wait(press.before)
  (to_x, to_y) = (x + press.across, y + press.down)
  if press.is_finger { tab.finger_move(page, to_x, to_y) } else { tab.point_at(page, to_x, to_y) }
  wait(press.after)
  if press.is_finger { tab.finger_up() } else { tab.pointer_up() }
}

type Setting = gap | stretch | line

fn set_up(tab: BrowserTab, setting: Setting) {
  match setting {
    :gap => tab.click("Add moves to Bo")
    :stretch => tab.click("Pip, beats 1 to 4: Boing")
    :line => choose(tab, "script-bo", "wait")
  }
}

// What a press did, after which one Undo has to put the dance back.
fn outcome(tab: BrowserTab) -> (List<Text>, List<Int>, List<Int>, Text) {
  seen = (tab.texts(css(".words")), selected(tab, :pip), selected(tab, :bo), chosen(tab))
  if tab.is_enabled("Undo") { tab.click("Undo") }
  expect tab.is_disabled("Undo") and tab.count(css(".carried")) == 0
  seen
}

test "any press that slides less than 24 pixels does just what Enter does, unless it scrolls" {
  set_time_limit(120s)
  tab = touch_screen_at("/?dance=hshc-hshcw--end", width: 1440, height: 900)
  tab.set_frame_rate(10)
  setting = each(Setting.gap, Setting.stretch, Setting.line)
  kind = each(0..4)
  (target, is_shifted) = [
    ("Add twirl", false), ("Add Boing", false),
    ("Pip, beat 3: hop", false), ("Bo, beat 2: step", true),
  ][kind]
  set_up(tab, setting)
  untouched = outcome(tab)
  tab.press_in(target, if is_shifted { "shift+enter" } else { "enter" })
  tapped = outcome(tab)
  expect tapped != untouched
  for round in 0..8 {
    set_up(tab, setting)
    wait(1s)
    (box, lane) = (tab.bounding_box(target), tab.bounding_box(css("#lane-pip")))
    var press = drawn_press(100 * Int(setting) + 10 * kind + round, box.width, box.height)

    // A test's finger doesn't carry the keys that are held.
    if is_shifted {
      press.is_finger = false
      tab.key_down("shift")
    }

    make(tab, target, press)
    if is_shifted { tab.key_up("shift") }
    has_scrolled = press.is_finger and tab.bounding_box(css("#lane-pip")).x < lane.x
    expect (press, outcome(tab)) == (press, if has_scrolled { untouched } else { tapped })
    if has_scrolled { tab.scroll_by(css("#timeline"), -100.0, 0.0) }
  }
}

test "a slide that scrolls isn't also a tap, and nor is one that goes far and comes back" {
  tab = touch_screen_at("/?dance=hctsl---end", width: 1440, height: 900)
  lane = tab.bounding_box(css("#lane-pip"))
  tab.finger_down("Pip, beat 2: clap", 25.0, 10.0)
  tab.finger_move("Pip, beat 2: clap", 3.0, 10.0)
  tab.finger_up()
  expect tab.bounding_box(css("#lane-pip")).x < lane.x and selected(tab, :pip) == []

  tab.finger_down("Add hop", 10.0, 10.0)
  for x in [35.0, 10.0] { tab.finger_move("Add hop", x, 10.0) }
  tab.finger_up()
  tab.point_at("Add hop", 10.0, 40.0)
  tab.pointer_down()
  for y in [15.0, 40.0] { tab.point_at("Add hop", 10.0, y) }
  tab.pointer_up()
  expect track(tab, :pip) == "hctsl"
}

test "two fingers that overlap are two taps, but a second finger does nothing during a drag" {
  tab = touch_screen_at("/?dance=s---end", width: 1440, height: 900)
  tab.finger_down("Add hop", 10.0, 10.0)
  tab.finger_down("Add clap", 10.0, 10.0, finger: 2)
  for finger in [1, 2] { tab.finger_up(finger: finger) }
  expect track(tab, :pip) == "shc"

  tab.finger_down("Add wait", 10.0, 10.0)
  wait(1s)
  tab.finger_move(css("#lane-bo"), 100.0, 20.0)
  tab.finger_down("Add clap", 10.0, 10.0, finger: 2)
  for finger in [2, 1] { tab.finger_up(finger: finger) }
  expect tracks(tab) == ["shc", "w", ""]
}

test "a press that's given up isn't a tap, and no tap uses up the next key or click" {
  tab = touch_screen_at("/?dance=s---end", width: 1440, height: 900)
  tab.finger_down("Add hop", 10.0, 10.0)
  tab.cancel_touch()
  tab.point_at("Add hop", 10.0, 10.0)
  tab.pointer_down()
  tab.point_at("Add hop", 20.0, 10.0)
  tab.press("escape")
  tab.pointer_up()
  tab.right_click("Add hop")
  expect track(tab, :pip) == "s"

  touch(tab, "Add hop", slide: 20.0)
  tab.press_in("Add clap", "enter")
  expect track(tab, :pip) == "shc"
  touch(tab, "Add hop", slide: 20.0)
  tab.tap("Undo")
  expect track(tab, :pip) == "shc"
}

test "an edit by the keys gives up a press on a tile" {
  tab = open_tab("/?dance=hct---end")
  tab.point_at("Pip, beat 2: clap", 10.0, 10.0)
  tab.pointer_down()
  tab.point_at("Pip, beat 2: clap", 18.0, 10.0)
  tab.press("w")
  tab.pointer_up()
  expect track(tab, :pip) == "hctw" and selected(tab, :pip) == [4]
}

test "a second finger that strays doesn't make a drag of the first one's tap" {
  tab = touch_screen_at("/?dance=s---end", width: 1440, height: 900)
  tab.finger_down("Add hop", 10.0, 10.0)
  wait(1s)
  tab.finger_down("Add clap", 10.0, 10.0, finger: 2)
  tab.finger_move(css("#lane-bo"), 100.0, 20.0, finger: 2)
  tab.finger_up(finger: 2)
  tab.finger_down("Add twirl", 10.0, 10.0, finger: 2)
  for finger in [1, 2] { tab.finger_up(finger: finger) }
  expect tracks(tab) == ["sht", "", ""]
}
