import test_tabs { css }
import ./page_helpers { NoScrolling, Silence, blank_page, selected, tap_in, track }
import ./state/speaker { Speaker }
import ./views/scrolling { Scrolling }

with test_tabs, Scrolling = NoScrolling {}, Speaker = Silence {}

test "tapped moves go on the chosen dancer's track" {
  tab = blank_page()
  expect tab.is_visible("Tap a move above, or drag one here.")
    and tab.is_visible("Bo has no moves yet.")
  tap_in(tab, :bo, "sblrhtcw")
  tap_in(tab, :pip, "h")
  expect track(tab, :pip) == "h" and track(tab, :bo) == "sblrhtcw" and track(tab, :luna) == ""
}

test "a tile can be followed, swapped, done again and removed" {
  tab = blank_page()
  tap_in(tab, :pip, "shc")
  tab.click("Pip, beat 1: step")
  tab.click("Add wait")
  expect track(tab, :pip) == "swhc"
  tab.click("Swap")
  tab.click("Swap for twirl")
  tab.click("Again")
  expect track(tab, :pip) == "stthc"
  tab.click("Pip, beat 4: hop")
  tab.click("Remove")
  expect track(tab, :pip) == "sttc"
  for _ in 0..3 { tab.click("Remove") }
  expect track(tab, :pip) == "c" and tab.is_disabled("Remove") and tab.is_disabled("Again")
}

test "edits are undone and redone, but a swap for the same move isn't one" {
  tab = blank_page()
  expect tab.is_disabled("Undo")
  tap_in(tab, :luna, "sh")
  tab.click("Swap")
  tab.click("Swap for hop")
  tab.click("Undo")
  expect track(tab, :luna) == "s"
  tab.click("Redo")
  expect track(tab, :luna) == "sh" and tab.is_disabled("Redo")
}

test "a full track says so once, and keeps its moves" {
  tab = blank_page()
  tap_in(tab, :pip, "h".repeat(48) + "cc")
  expect track(tab, :pip) == "h".repeat(48)
  expect tab.count(css(".toast")) == 1
  expect tab.is_visible("That won't fit. A track has room for 48 moves.")
}

test "Shift selects a stretch of one track" {
  tab = blank_page()
  tap_in(tab, :pip, "shct")
  tab.click("Pip, beat 4: twirl")
  tab.key_down("shift")
  tab.click("Pip, beat 2: hop")
  tab.key_up("shift")
  tab.click("Swap")
  tab.click("Swap for wait")
  expect track(tab, :pip) == "swww"
}

test "Shift on another track selects just that tile" {
  tab = blank_page()
  tap_in(tab, :bo, "www")
  tap_in(tab, :pip, "s")
  tab.key_down("shift")
  tab.click("Bo, beat 3: wait")
  tab.key_up("shift")
  expect selected(tab, :bo) == [3] and selected(tab, :pip).is_empty()
}
