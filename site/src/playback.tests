import test_tabs { BrowserTab, css, wait }
import ./page_helpers { NoScrolling, Silence, beat, blank_page, scrub_to, tap_in }
import ./state/speaker { Speaker }
import ./views/scrolling { Scrolling }

with test_tabs, Scrolling = NoScrolling {}, Speaker = Silence {}

fn position(tab: BrowserTab, name: Str) -> Text {
  (tab.attribute(css("#performer-{name}"), "transform") else "").cut(' ').0
}

test "the dance plays, pauses, ends and starts again" {
  tab = blank_page()
  expect tab.is_disabled("Play")
  tap_in(tab, :pip, "shcs")
  wait(1s)
  expect beat(tab) == "Beat 4 of 4"
  tab.click("Play")
  wait(750ms)
  tab.click("Pause")
  wait(5s)
  expect beat(tab) == "Beat 2 of 4"
  tab.click("Slow")
  tab.click("Play")
  wait(1s)
  expect beat(tab) == "Beat 3 of 4"
  wait(2s)
  expect beat(tab) == "The end!"
  tab.click("Play")
  expect beat(tab) == "Beat 1 of 4"
}

// Bo starts in the middle, on row 3. There the scale is 1 / 1.1925, and on row 4 it's 1 / 1.1375.
test "scrubbing moves a dancer along their trail, and no other dancer" {
  tab = blank_page()
  tap_in(tab, :bo, "sls")
  tab.click("Back to the start")
  pip = position(tab, "pip")
  expect position(tab, "bo") == "translate(320.0,250.5)"
  scrub_to(tab, 1.0)
  expect position(tab, "bo") == "translate(320.0,280.5)"
  scrub_to(tab, 30.0)
  expect position(tab, "bo") == "translate(361.3,280.5)" and position(tab, "pip") == pip
  expect tab.attribute(css("#performer-bo .pointer"), "transform") == "rotate(-90)"
  scrub_to(tab, 2.0)
  expect tab.attribute(css("#trail-bo"), "points")
    == "320.0,250.5 320.0,280.5 320.0,280.5 320.0,280.5"
}

test "a dancer bumps into the edge of the stage" {
  tab = blank_page()
  tap_in(tab, :luna, "ssss")
  scrub_to(tab, 2.5)
  expect not tab.is_visible("bump!")
  scrub_to(tab, 3.5)
  expect tab.is_visible("bump!")
}

test "the playhead's arrow keys go a beat at a time, and stop at the ends" {
  tab = blank_page()
  tap_in(tab, :pip, "hc")
  scrub_to(tab, 0.5)
  tab.press_in("Playhead", "right")
  expect tab.value("Playhead") == "20"
  for _ in 0..3 { tab.press_in("Playhead", "right") }
  expect beat(tab) == "The end!"
  tab.press_in("Playhead", "left")
  expect beat(tab) == "Beat 2 of 2"
}

test "the dance goes on playing through an edit, and stops if it's all removed" {
  tab = blank_page()
  tap_in(tab, :pip, "shc")
  tab.click("Back to the start")
  tab.click("Play")
  wait(750ms)
  tab.click("Add wait")
  expect beat(tab) == "Beat 2 of 4" and tab.is_visible("Pause")
  for _ in 0..4 { tab.click("Remove") }
  wait(100ms)
  expect beat(tab) == "" and tab.is_disabled("Play")
}

test "the whole route shows before the dancer sets off, and Fast takes four beats a second" {
  tab = blank_page()
  tap_in(tab, :bo, "sls")
  tab.click("Back to the start")
  expect tab.attribute(css(".dancer-bo .route"), "points")
    == "320.0,250.5 320.0,280.5 320.0,280.5 361.3,280.5"
  tab.click("Fast")
  tab.click("Play")
  wait(625ms)
  expect beat(tab) == "Beat 3 of 3"
}

test "the dancer on the stage does the move that's under the playhead" {
  tab = blank_page()
  tap_in(tab, :luna, "htcw")
  var seen = List<Text>()
  for time in [0.4, 1.4, 2.4, 3.4, 4.0] {
    scrub_to(tab, time)
    seen.push(looks(tab, "#performer-luna"))
    expect looks(tab, "#performer-pip") == "standing"
  }

  expect seen == ["high in the air", "back to us", "sparks", "asleep", "standing"]
}

fn looks(tab: BrowserTab, performer: Str) -> Text {
  transform = tab.attribute(css("{performer} .critter"), "transform") else ""
  height = transform.strip_prefix("translate(0 ")?.cut(')').0.to_float() else panic("no height")
  signs = [
    ("high in the air", height < -40.0),
    ("back to us", tab.count(css("{performer} .tummy")) == 0),
    ("sparks", tab.count(css("{performer} .sparks")) == 1),
    ("asleep", tab.texts(css("{performer} text")) == ["z z"]),
  ]
  shown = signs.filter(sign => sign.1).map(sign => sign.0)
  if shown.is_empty() { "standing" } else { shown.join(", ") }
}
