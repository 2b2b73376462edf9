// Scrolls a box to keep something in sight. The browser's own way would scroll the whole page too.
import browser

pub fn keep_in_sight(box_id: Str, selector: Str, margin: F64) {
  box = document.get_element_by_id(box_id) else return
  if box.scroll_height <= box.client_height { return }
  item = box.query_selector(selector) catch _ { return } else return
  (outer, inner) = (box.get_bounding_client_rect(), item.get_bounding_client_rect())
  box.scroll_top += overhang(inner.top - margin, inner.bottom + margin, outer.top, outer.bottom)
}

pub fn keep_in_sight_across(box_id: Str, selector: Str, left_margin: F64, right_margin: F64) {
  box = document.get_element_by_id(box_id) else return
  item = box.query_selector(selector) catch _ { return } else return
  (outer, inner) = (box.get_bounding_client_rect(), item.get_bounding_client_rect())
  box.scroll_left += overhang(
    inner.left - left_margin,
    inner.right + right_margin,
    outer.left,
    outer.right,
  )
}

// How far to scroll so that `start..end` is within `low..high`.
fn overhang(start: F64, end: F64, low: F64, high: F64) -> F64 {
  if start < low { start - low } else { max(end - high, 0.0) }
}
