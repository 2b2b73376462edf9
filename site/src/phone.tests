// On a phone, the stage, the program and the tools show together. These run in a real browser.
import test_tabs { BoundingBox, BrowserTab, css, wait }
import ./page_helpers { chosen, is_within, rename, said, scrub_to, touch_screen_at, track }
import ./rules/moves { Dancer }

with test_tabs

// It's on the first screen, whole within each of these boxes, and nothing is over it.
fn check_in_sight(tab: BrowserTab, item: Str, boxes: [Str] = []) {
  it = tab.bounding_box(css(item))
  expect tab.bounding_box(css(".top:has(h1)")).y == 0.0
  expect is_within(it, BoundingBox { x: 0.0, y: 0.0, width: 390.0, height: 800.0 })
  for box in boxes { expect is_within(it, tab.bounding_box(css(box))) }

  within = boxes.first() else ".theater"
  covers = css("[role=menu], .toast, {within} header, {within} .foot:has(.count)")
  expect tab.count(covers) == 0 or not tab.bounding_boxes(covers).any(cover => cover.overlaps(it))
}

fn check_lit_lines(tab: BrowserTab, dancer: Dancer) {
  check_in_sight(tab, ".stage")
  check_in_sight(tab, "#script-{dancer.name} .lit", ["#script-{dancer.name}", "#scripts"])
  in_routine = "#routines .lit:has(.dancer-{dancer.name})"
  if tab.count(css(in_routine)) > 0 { check_in_sight(tab, in_routine, ["#routines"]) }
}

test "the stage and the chosen dancer's lit line show together, all through the dance" {
  set_time_limit(120s)
  tab = touch_screen_at("/")
  dancer = each(Dancer.pip, Dancer.bo, Dancer.luna)
  for _ in 0..Int(dancer) { tab.press("down") }
  tab.scroll_by(css("html"), 0.0, -2000.0)
  tab.set_frame_rate(10)
  tab.tap("Back to the start")
  tab.tap("Play")
  wait(250ms)
  for _ in 0..22 {
    check_lit_lines(tab, dancer)
    wait(500ms)
  }
}

test "the stage and the chosen dancer's lit line show together in the deepest loops" {
  set_time_limit(120s)
  deep = "hhhchhhcthhhchhhctw".repeat(2)
  tab = touch_screen_at(each("/?dance={deep}---end", "/?dance={deep}-{deep}-{deep}-end"))
  tab.set_frame_rate(10)
  tab.tap("Play")
  wait(250ms)
  for _ in 0..10 {
    check_lit_lines(tab, :pip)
    wait(500ms)
  }
}

test "a line is edited by touch, and is in sight throughout" {
  set_time_limit(120s)
  tab = touch_screen_at("/")
  for step in [
    css("#routine-0 .line", text: "clap"),
    "Swap",
    "Swap for wait",
    "Add step",
    "Add step back",
    "Add turn left",
    "Add turn right",
    "Add step back",
  ] {
    tab.tap(step)
    wait(1s)
    check_in_sight(tab, ".chosen", ["#routines"])
  }

  for item in [".palette", ".tools"] { check_in_sight(tab, item) }
  expect track(tab, :bo) == "sssr".repeat(4) + "whhhwsblrbt"
}

test "a chosen loop stays in sight as its moves are shown, and no message covers the tools" {
  set_time_limit(120s)
  tab = touch_screen_at("/?dance={"sblrhtcwsr".repeat(2)}-hhh--end")
  tab.set_frame_rate(10)
  tab.tap(css("#script-pip .top"))
  for _ in 0..3 {
    tab.tap("One more time")
    wait(4500ms)
    check_in_sight(tab, ".chosen", ["#script-pip", "#scripts"])
  }

  expect chosen(tab) == "repeat 4"
  tab.tap("One more time")
  expect tab.is_visible("Pip has no room. A track holds 48 moves.")
  for item in [".times", ".tools", ".palette", "#score"] { check_in_sight(tab, item) }

  // Scrubbing goes back to following the dancer.
  scrub_to(tab, 9.5)
  wait(300ms)
  (lit, box) = (tab.bounding_box(css("#script-pip .lit")), tab.bounding_box(css("#script-pip")))
  expect lit.y + lit.height <= box.y + box.height and chosen(tab) == "repeat 4"
}

fn open_words(tab: BrowserTab) {
  tab.tap("In words")
  wait(1s)
  expect not tab.overflows_horizontally(css("html, dialog, #sentences, .sentence"))
  for item in ["#sentences", "dialog .primary", "dialog button:last-child"] {
    check_in_sight(tab, item, ["dialog"])
  }
}

fn swipe_up(tab: BrowserTab) {
  tab.finger_down(css("#sentences"), 100.0, 30.0)
  tab.finger_move(css("#sentences"), 100.0, -50.0)
  tab.finger_up()
}

fn close_words(tab: BrowserTab) {
  tab.tap("Close")
  wait(1s)
  check_lit_lines(tab, :pip)
  for item in [".palette", ".tools"] { check_in_sight(tab, item) }
}

test "the sheet of words is read, copied and shut by touch" {
  set_time_limit(120s)
  tab = touch_screen_at("/")
  tab.tap("Spot the slips")
  open_words(tab)
  expect said(tab) == [
    "Pip: do Parade and turn left 2 times, do Parade, turn right, do Parade and turn left 3 times.",
    "Bo: do Moonwalk, wait, do Moonwalk.",
    "Luna: do Boing, do Boing, hop 3 times, turn right, clap, do Boing.",
    "Parade: step, step, hop.",
    "Boing: hop 3 times, turn right, step, clap.",
    "Moonwalk: step back and clap and step and twirl 3 times.",
  ]
  swipe_up(tab)
  check_in_sight(tab, ".sentence:last-child", ["#sentences"])
  tab.tap("Copy")
  expect tab.copied() == said(tab).join("\n") and tab.is_visible("Copied!")
  close_words(tab)
}

test "a long sheet scrolls to its end by touch or by keys, and no sheet scrolls the page" {
  set_time_limit(120s)
  long = "sblrhtcwslhcbrtwsrctlbhw-wcthrlbswtrbchls-hsrtbwlcthbsrwclsblrhtcw"
  tab = touch_screen_at("/?dance={each("h--", "{long}")}-end")
  if tab.texts(css(".routine h3")).first() is some(name) {
    rename(tab, name, "W".repeat(14), by_touch: true)
  }

  open_words(tab)
  is_by_touch = each(true, false)
  for _ in 0..8 {
    if is_by_touch { swipe_up(tab) } else { tab.press("pagedown") }
    wait(500ms)
  }

  check_in_sight(tab, ".sentence:last-child", ["#sentences"])
  close_words(tab)
}
