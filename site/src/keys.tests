import test_tabs { BrowserTab, wait }
import ./page_helpers { NoScrolling, Silence, beat, blank_page, selected, tap_in, track }
import ./state/speaker { Speaker }
import ./views/scrolling { Scrolling }

with test_tabs, Scrolling = NoScrolling {}, Speaker = Silence {}

fn press_each(tab: BrowserTab, keys: Str) {
  for key in keys.words() { tab.press(key) }
}

test "a whole dance can be typed" {
  tab = blank_page()
  press_each(tab, "s l shift+left a a down h h c left left left t down w backspace delete")
  expect track(tab, :pip) == "slslsl" and track(tab, :bo) == "thhc" and track(tab, :luna) == ""
  press_each(tab, "ctrl+z")
  expect track(tab, :luna) == "w"
  press_each(tab, "ctrl+shift+z")
  expect track(tab, :luna) == ""
}

test "the arrows stop at the edges, and take the focus along" {
  tab = blank_page()
  tap_in(tab, :bo, "w")
  tap_in(tab, :pip, "shc")
  press_each(tab, "right up left")
  expect selected(tab, :pip) == [2] and tab.is_focused("Pip, beat 2: hop")
  press_each(tab, "shift+right shift+right")
  expect selected(tab, :pip) == [2, 3]
  press_each(tab, "down")
  expect selected(tab, :bo) == [1]
}

test "P plays and pauses" {
  tab = blank_page()
  press_each(tab, "h h h h")
  wait(1s)
  tab.press("p")
  wait(750ms)
  tab.press("p")
  wait(2s)
  expect beat(tab) == "Beat 2 of 4"
}

test "keys in the help, the Swap menu and the playhead don't reach the timeline" {
  tab = blank_page()
  tap_in(tab, :pip, "sh")
  tab.click("Help")
  tab.press("c")
  tab.click("Let's dance")
  tab.press_in("Playhead", "left")
  tab.click("Swap")
  press_each(tab, "down c left backspace escape")
  expect track(tab, :pip) == "sh" and selected(tab, :pip) == [2]
  expect not tab.is_visible("Swap for clap")
}
