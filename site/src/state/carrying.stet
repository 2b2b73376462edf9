// Dragging moves from the palette to a track, along the tracks, and off them.
import browser
import page
import extra/sortable/dragging
import ../rules/dance { Stretch, max_beats }
import ../rules/moves { Dancer, Move }
import ./choosing
import ./editing
import ./studio

pub type Cargo = fresh(List<Move>) | placed(Stretch)

// What's being carried, and the gap that it would drop into.
pub var cargo: Cargo? = none
pub var landing: Stretch? = none

// A tap that rests or slips lifts its cargo too. That stays where it is, and drops nothing, unless
// pressing.stet finds that the press has gone too far for a tap.
var has_set_off = false
pub live is_dragging = @cargo is not none and @has_set_off

pub live drag =
  dragging.drag<Cargo>(on.lift: lift(value), on.follow: aim(), on.drop: drop(), on.cancel: let_go())

pub live moves: List<Move> = match @cargo {
  some(:fresh(moves)) => copy moves
  some(:placed(stretch)) =>
    studio.dance.track(stretch.dancer).slice(stretch.from, stretch.to)?.list() else []
  none => []
}

// Moves that are let go away from the timeline are taken off it.
pub live would_remove = @cargo is some(:placed(_)) and @landing is none

// Returns false if this press can't drag, as when another finger has hold of something.
pub fn take_hold(cargo: Cargo, handle: EventHandle) -> Bool {
  if not @drag.begin(cargo, handle) { return false }
  @has_set_off = false
  true
}

pub fn set_off() { @has_set_off = true }

pub fn is_lifted(dancer: Dancer, beat: Size) -> Bool {
  @cargo is some(:placed(stretch)) and stretch.has(dancer, beat)
}

fn lift(cargo: Cargo) {
  @cargo = cargo
  aim()
}

// The timeline can scroll under a pointer that's still, so this aims again in each frame.
task scroll_near_the_edges {
  run while @cargo is not none

  timeline = document.element("div#timeline")

  // Otherwise a drag that came back to where it began would click what it had picked up.
  @drag.capture_in(timeline)
  var last_frame = await Window.next_frame()
  loop {
    now = await Window.next_frame()
    if @has_set_off { @drag.scroll_near_edges(timeline, now - last_frame) }
    aim()
    last_frame = now
  }
}

fn aim() {
  if @has_set_off { choosing.end() }
  @landing = match @cargo {
    _ if @has_set_off => gap_at(@drag.pointer.x, @drag.pointer.y)
    some(:placed(stretch)) => Stretch.gap(stretch.dancer, stretch.from)
    else => none
  }
}

// Small hands miss, so anywhere near the timeline counts as the nearest track.
const forgiveness = 10.0

fn gap_at(x: F64, y: F64) -> Stretch? {
  box = try page.rect("#timeline")
  if y < box.y - forgiveness or y > box.y + box.height + forgiveness { return none }
  lanes = Dancer.all.filter_map(dancer => (dancer, try page.rect("#lane-{dancer.name}")))
  (dancer, lane) = lanes.first_where(((_, lane)) => y < lane.y + lane.height) else try lanes.last()
  beat = ((x - lane.x) / lane.width * F64(max_beats)).round()
  Stretch.gap(dancer, beat.to_int_clamped(0, studio.dance.track(dancer).size))
}

fn drop() {
  match (@cargo, @landing) {
    _ if not @has_set_off => {}
    (some(:fresh(moves)), some(gap)) => editing.insert(gap, moves)
    (some(:placed(stretch)), some(gap)) => editing.relocate(stretch, gap)
    (some(:placed(stretch)), none) => editing.take_off(stretch)
    else => {}
  }

  let_go()
}

fn let_go() {
  @cargo = none
  @landing = none
}

pub fn cancel() {
  @drag.stop()
  let_go()
}
