// These run in a real browser, since they're about where things are on the screen.
import test_tabs { BrowserTab, css, wait }
import ./page_helpers { blank_page, tap_in }

with test_tabs

fn is_inside(tab: BrowserTab, item: Str, box: Str) -> Bool {
  (inner, outer) = (tab.bounding_box(css(item)), tab.bounding_box(css(box)))
  outer.x <= inner.x
    and inner.x + inner.width <= outer.x + outer.width
    and outer.y <= inner.y
    and inner.y + inner.height <= outer.y + outer.height
}

test "a long track and a long script scroll to keep up with the playhead" {
  set_time_limit(120s)
  tab = blank_page()
  tab.resize(1000, 720)
  tap_in(tab, :pip, "sblrhtcw slhcbrtw srctlbhw")
  wait(1s)
  expect is_inside(tab, "#caret", "#timeline") and is_inside(tab, ".lit", "#script-pip")
  tab.click("Back to the start")
  expect is_inside(tab, ".tile:first-child", "#timeline") and is_inside(tab, ".lit", "#script-pip")
}
