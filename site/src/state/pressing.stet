// Follows a press on a move, a tile or a routine's +, and decides whether it's a tap or a drag. The
// browser's click won't do, since a press that slips may get none, or one on something else.
import browser
import extra/sortable/dragging { Point }
import ../rules/dance { Stretch }
import ../rules/moves { Dancer, Move }
import ./carrying { Cargo }
import ./editing
import ./studio

pub type Target = move(Move) | routine(Size) | tile(dancer: Dancer, beat: Size, is_shifted: Bool)

pub fn tap(target: Target) {
  match target {
    :move(move) => editing.add_move(move)
    :routine(routine) => editing.add_routine(routine)
    :tile(dancer, beat, true) => editing.extend_to(dancer, beat)
    :tile(dancer, beat, false) => editing.pick(Stretch.beat(dancer, beat))
  }
}

// Dragging a selected tile takes the whole selection with it.
fn cargo_of(target: Target) -> Cargo {
  match target {
    :move(move) => :fresh([move])
    :routine(routine) => :fresh(studio.program.phrases[routine])
    :tile(dancer, beat, _) if studio.selection.has(dancer, beat) => :placed(studio.selection)
    :tile(dancer, beat, _) => :placed(Stretch.beat(dancer, beat))
  }
}

// A browser takes over a finger that slides, even if nothing can scroll that way. Only touch events
// tell of it after that.
type Source = pointer(id: Int) | taken_over

data Press { target: Target, source: Source, start: Point, scroll_at_start: Point }

// A child's tap often slides. It's still a tap until it has been this many pixels from its start.
const longest_slip = 24.0

fn Press.has_strayed(self, to: Point) -> Bool {
  (to.x - @start.x).hypot(to.y - @start.y) >= longest_slip
}

// Those that may still be taps. A second finger often comes down before the first is up.
var presses: List<Press> = []

// The last pointer to take hold of something, which only one can do at a time.
var holder: Source? = none

// A click that comes after a tap, with no new press between them, is that same tap.
var has_just_tapped = false

pub fn begin(target: Target, handle: EventHandle) {
  event = browser.event_of(handle)?.as<browser.PointerEvent>() else return
  source = Source.pointer(event.pointer_id)
  if carrying.take_hold(cargo_of(target), handle) { @holder = source }
  if event.button != 0 or carrying.is_dragging { return }
  @presses.push(Press {
    target,
    source,
    start: point_of(event),
    scroll_at_start: scroll_around(event.target),
  })
}

pub fn give_up() {
  carrying.cancel()
  @presses = []
}

// A key or another tab can change the dance during a press. A tile or a routine may then have gone,
// but the palette's moves can still be tapped.
task give_up_at_an_edit {
  restart on studio.dance

  carrying.cancel()
  @presses.retain(press => press.target is :move(_))
}

// These come before any element's own handlers, wherever the pointer has got to.
pub fn listen() {
  window.on_pointerdown(event => pointer_down(event), capture: true)
  window.on_pointermove(event => pointer_move(event), capture: true)
  window.on_pointerup(event => pointer_up(event), capture: true)
  window.on_pointercancel(event => pointer_cancel(event), capture: true)
  window.on_touchmove(event => touch_move(event), capture: true)
  window.on_touchend(event => touch_end(event), capture: true)
  window.on_click(event => click(event), capture: true)

  // A long press would open the browser's menu, which interrupts the touch.
  window.on_contextmenu(event => if not @presses.is_empty() { event.prevent_default() })
}

// It forgets a press whose end was never heard, as when a call interrupts a touch.
fn pointer_down(event: browser.PointerEvent) {
  @has_just_tapped = false
  @presses.retain(press => press.source is :pointer(id) and id != event.pointer_id)
}

fn pointer_move(event: browser.PointerEvent) {
  if @presses.is_empty() { return }
  source = Source.pointer(event.pointer_id)
  if slide(source, point_of(event)) and @holder == source { carrying.set_off() }
}

fn pointer_up(event: browser.PointerEvent) {
  if @presses.is_empty() { return }
  if release(:pointer(event.pointer_id), point_of(event)) is some(press) { finish(press) }
}

fn pointer_cancel(event: browser.PointerEvent) {
  for edit press in @presses {
    if press.source == :pointer(event.pointer_id) { press.source = :taken_over }
  }
}

fn touch_move(event: TouchEvent) {
  for touch in event.changed_touches {
    _ = slide(:taken_over, Point { x: touch.client_x, y: touch.client_y })
  }
}

fn touch_end(event: TouchEvent) {
  for touch in event.changed_touches {
    end = Point { x: touch.client_x, y: touch.client_y }
    press = release(:taken_over, end) else continue
    if not has_scrolled(press, end, scroll_around(touch.target)) { finish(press) }
  }
}

// A key's click has a `detail` of 0.
fn click(event: browser.PointerEvent) {
  if not @has_just_tapped or event.detail == 0 { return }
  @has_just_tapped = false
  event.stop_propagation()
}

// Returns true if that has taken a press too far to be a tap.
fn slide(source: Source, to: Point) -> Bool {
  count = @presses.size
  @presses.retain(press => press.source != source or not press.has_strayed(to))
  @presses.size < count
}

fn release(source: Source, at: Point) -> Press? {
  _ = slide(source, at)
  @presses.remove(try @presses.find_where(press => press.source == source))
}

fn finish(press: Press) {
  @has_just_tapped = true
  tap(press.target)
}

// Whether something went along with the finger. The page also scrolls by itself, as it plays.
fn has_scrolled(press: Press, end: Point, scroll: Point) -> Bool {
  (end.x - press.start.x) * (press.scroll_at_start.x - scroll.x)
      + (end.y - press.start.y) * (press.scroll_at_start.y - scroll.y)
    > 0.0
}

// How far all the boxes round an element have been scrolled, added up.
fn scroll_around(target: EventTarget?) -> Point {
  var total = Point { x: 0.0, y: 0.0 }, next = target?.as<Element>()
  while next is some(box) {
    total = Point { x: total.x + box.scroll_left, y: total.y + box.scroll_top }
    next = box.parent_element
  }

  total
}

fn point_of(event: browser.PointerEvent) -> Point { Point { x: event.client_x, y: event.client_y } }
