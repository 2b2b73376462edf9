// The timeline scrolls to whatever the child has just asked for. These run in a real browser.
import test_tabs { BoundingBox, BrowserTab, css, open_tab, wait }
import ./page_helpers { is_within }

with test_tabs

// The dancers' names stay put, and hide the tiles that scroll under them.
fn is_in_sight(tab: BrowserTab, target: Str) -> Bool {
  wait(100ms)
  (timeline, names) = (tab.bounding_box(css("#timeline")), tab.bounding_box(css(".corner")))
  hidden = names.x + names.width - timeline.x
  lanes = BoundingBox { ..timeline, x: timeline.x + hidden, width: timeline.width - hidden }
  is_within(tab.bounding_box(target), lanes)
}

test "a selection that's widened by the keys stays in sight at the end that grows" {
  set_time_limit(120s)
  (key, reached) = each(("shift+right", 44), ("shift+left", 4))
  tab = open_tab("/?dance={"h".repeat(48)}---end")
  tab.resize(768, 1024)
  tab.click("Pip, beat 24: hop")
  for _ in 0..20 { tab.press(key) }
  expect is_in_sight(tab, "Pip, beat {reached}: hop")
}

test "whatever points at a beat brings it into sight, even if the playhead is there already" {
  set_time_limit(120s)
  tab = open_tab("/")
  tab.resize(768, 1024)
  wait(1s)
  for (control, beat) in [
    ("Back to the start", "#playhead"),
    ("Show me", "#tile-luna-15"),
    (css("#script-bo .line", text: "wait"), "#tile-bo-16"),
    ("Add moves to Luna", "#caret"),
    ("My dance", "#caret"),
  ] {
    for _ in 0..2 {
      tab.scroll_by(css("#timeline"), 2000.0, 0.0)
      wait(1s)
      tab.click(control)
      expect is_in_sight(tab, css(beat))
    }
  }
}
