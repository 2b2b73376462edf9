// Scrolls one box to keep something in sight, where the browser's own way would scroll the whole
// page too. It's a port so that the tests that don't care about layout can do without it.
import browser

pub port Scrolling {
  follow_down(box_id: Str, selector: Str)
  follow_across(box_id: Str, selector: Str)
}

pub data BrowserScrolling {}

pub BrowserScrolling is Scrolling {
  fn follow_down(self, box_id: Str, selector: Str) {
    box = document.get_element_by_id(box_id) else return
    item = box.query_selector(selector) catch _ { return } else return
    (outer, inner) = (box.get_bounding_client_rect(), item.get_bounding_client_rect())
    box.scroll_top += overhang(inner.top - 40.0, inner.bottom + 28.0, outer.top, outer.bottom)
  }

  // The dancers' names stay put as the tracks scroll, and hide what's under them.
  fn follow_across(self, box_id: Str, selector: Str) {
    box = document.get_element_by_id(box_id) else return
    item = box.query_selector(selector) catch _ { return } else return
    (outer, inner) = (box.get_bounding_client_rect(), item.get_bounding_client_rect())
    names = box.query_selector(".corner") catch _ { return } else return
    left_edge = names.get_bounding_client_rect().right
    box.scroll_left += overhang(inner.left - 60.0, inner.right + 70.0, left_edge, outer.right)
  }
}

// How far to scroll so that `start..end` is within `low..high`.
fn overhang(start: F64, end: F64, low: F64, high: F64) -> F64 {
  if start < low { start - low } else { max(end - high, 0.0) }
}
