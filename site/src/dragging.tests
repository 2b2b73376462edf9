// These run in a real browser, since a drop goes by where the pointer is.
import test_tabs { BrowserTab, css, open_blank_tab, open_tab, wait }
import ./page_helpers { blank_page, carry_to, choose, pick_up, selected, tap_in, track, tracks }

with test_tabs

test "a move from the palette drops into the nearest gap, or at the end" {
  tab = blank_page()
  tap_in(tab, :bo, "ss")
  for (move, beats) in [("hop", 1.4), ("clap", 0.2), ("wait", 15.0)] {
    pick_up(tab, "Add {move}")
    carry_to(tab, :bo, beats)
    landing = tab.bounding_box(css("#lane-bo .landing"))
    tab.pointer_up()
    wait(1s)
    expect tab.attribute(css(".tile[aria-pressed=true]"), "aria-label")?.ends_with(move) == true
    expect landing.x
      == tab.bounding_box(css("#lane-bo")).x + 40.0 * F64(selected(tab, :bo)[0] - 1) + 2.0
  }

  expect track(tab, :bo) == "cshsw" and track(tab, :pip) == ""
}

test "tiles are carried along a track, to another, and off the timeline" {
  tab = blank_page()
  tap_in(tab, :pip, "sc hhh")
  pick_up(tab, "Pip, beat 1: step")
  carry_to(tab, :pip, 2.0)
  tab.pointer_up()
  expect track(tab, :pip) == "cshhh" and selected(tab, :pip) == [2]

  tab.click(css(".line", text: "repeat 3"))
  pick_up(tab, "Pip, beat 4: hop")
  carry_to(tab, :luna, 3.0)
  tab.pointer_up()
  expect track(tab, :pip) == "cs" and track(tab, :luna) == "hhh"

  pick_up(tab, "Pip, beat 1: clap")
  tab.point_at(css(".stage"), 100.0, 100.0)
  expect tab.has_text(css(".carried"), "Let go to remove")
  tab.pointer_up()
  expect track(tab, :pip) == "s"
}

test "a long stretch is carried as six pictures and a count, and a track with no room refuses it" {
  waits = "w".repeat(41)
  tab = open_tab("/?dance=srsrsrsr-{waits}--end")
  choose(tab, "script-pip", "repeat 4")
  pick_up(tab, "Pip, beat 2: turn right")
  carry_to(tab, :bo, 3.0)
  expect tab.count(css(".carried .swatch svg")) == 6 and tab.texts(css(".carried .tag")) == ["+2"]
  tab.pointer_up()
  expect tab.is_visible("That won't fit. A track has room for 48 moves.")
  expect tracks(tab) == ["srsrsrsr", waits, ""] and tab.is_disabled("Undo")
}

test "a move that's held at the timeline's edge scrolls it, and can land at the far end" {
  set_time_limit(120s)
  tab = open_tab("/?dance={"h".repeat(47)}---end")
  tab.resize(1024, 768)
  (lane, timeline) = (tab.bounding_box(css("#lane-pip")), tab.bounding_box(css("#timeline")))
  pick_up(tab, "Add clap")
  tab.point_at(css("#timeline"), timeline.width - 5.0, lane.y + 20.0 - timeline.y)
  wait(5s)
  expect tab.bounding_box(css("#lane-pip")).x < lane.x
  tab.pointer_up()
  expect track(tab, :pip) == "h".repeat(47) + "c"
}

test "a drag that's given up changes nothing" {
  tab = blank_page()
  tap_in(tab, :pip, "sc")
  pick_up(tab, "Add hop")
  tab.point_at(css(".stage"), 100.0, 100.0)
  tab.pointer_up()
  pick_up(tab, "Pip, beat 1: step")
  carry_to(tab, :bo, 0.0)
  tab.press("escape")
  tab.pointer_up()
  expect track(tab, :pip) == "sc" and track(tab, :bo) == "" and tab.count(css(".carried")) == 0
}

test "an edit by the keys during a drag ends the drag" {
  tab = blank_page()
  tap_in(tab, :pip, "sc")
  pick_up(tab, "Pip, beat 2: clap")
  carry_to(tab, :bo, 0.0)
  tab.press("backspace")
  tab.pointer_up()
  expect track(tab, :pip) == "s" and track(tab, :bo) == "" and tab.count(css(".carried")) == 0
}

test "a finger drags a move, and a touch that's interrupted drops nothing" {
  tab = open_blank_tab()
  tab.add_touch_screen()
  tab.visit("/")
  tab.tap("My dance")
  for is_interrupted in [true, false] {
    tab.finger_down("Add clap", 15.0, 15.0)
    wait(1s)
    tab.finger_move(css("#lane-luna"), 100.0, 20.0)
    expect tab.count(css("#lane-luna .landing")) == 1
    if is_interrupted { tab.cancel_touch() } else { tab.finger_up() }
  }

  tab.tap("Add hop")
  expect track(tab, :luna) == "ch" and tab.count(css(".carried")) == 0
}

test "a routine's + drags all of its moves onto a track" {
  tab = blank_page()
  tap_in(tab, :pip, "hshc w hshc")
  tap_in(tab, :bo, "tt")
  tab.point_at("Add Boing", 5.0, 5.0)
  tab.pointer_down()
  tab.point_at("Add Boing", 18.0, 18.0)
  carry_to(tab, :bo, 1.0)
  tab.pointer_up()
  expect track(tab, :bo) == "thshct" and track(tab, :pip) == "hshcwhshc"
}
