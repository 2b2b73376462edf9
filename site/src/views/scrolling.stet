// Scrolls one box to keep something in sight, where the browser's own way would scroll the whole
// page too. It's a port so that the tests that don't care about layout can do without it.
import browser

pub port Scrolling {
  follow_down(box_id: Str, selector: Str)
  follow_across(box_id: Str, selector: Str)
  center(box_id: Str, selector: Str)
}

pub data BrowserScrolling {}

pub BrowserScrolling is Scrolling {
  // A routine's name stays at the top of the box and the loops' counts at its bottom, and they hide
  // what's under them.
  fn follow_down(self, box_id: Str, selector: Str) {
    box = document.get_element_by_id(box_id) else return
    item = box.query_selector(selector) catch _ { return } else return
    line = item.closest(".line, .instruction") catch _ { return } else return
    (outer, inner) = (box.get_bounding_client_rect(), line.get_bounding_client_rect())
    listing = item.closest(".routine, .scroller") catch _ { return } else return
    above = max(height_of(listing, "header"), 32.0) + 8.0
    below = max(height_of(listing, ".loop:has({selector}) > .foot"), 20.0) + 8.0
    box.scroll_top += overhang(inner.top - above, inner.bottom + below, outer.top, outer.bottom)
  }

  // The dancers' names stay put as the tracks scroll, and hide what's under them.
  fn follow_across(self, box_id: Str, selector: Str) {
    box = document.get_element_by_id(box_id) else return
    item = box.query_selector(selector) catch _ { return } else return
    (outer, inner) = (box.get_bounding_client_rect(), item.get_bounding_client_rect())
    names = box.query_selector(".corner") catch _ { return } else return
    left_edge = names.get_bounding_client_rect().right
    box.scroll_left += overhang(inner.left - 60.0, inner.right + 70.0, left_edge, outer.right)
  }

  fn center(self, box_id: Str, selector: Str) {
    box = document.get_element_by_id(box_id) else return
    item = box.query_selector(selector) catch _ { return } else return
    (outer, inner) = (box.get_bounding_client_rect(), item.get_bounding_client_rect())
    box.scroll_left += (inner.left + inner.right - outer.left - outer.right) / 2.0
  }
}

// The heights of all that match, added up.
fn height_of(box: Element, selector: Str) -> F64 {
  matches = box.query_selector_all(selector) catch _ { panic("the selector can't be read") }
  matches.sum(it => it.get_bounding_client_rect().height)
}

// How far to scroll so that `start..end` is within `low..high`, or else its start is.
fn overhang(start: F64, end: F64, low: F64, high: F64) -> F64 {
  min(start - low, max(end - high, 0.0))
}
