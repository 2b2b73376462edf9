// Dragging moves from the palette to a track, along the tracks, and off them.
import page
import extra/sortable/dragging
import ../rules/dance { Stretch, max_beats }
import ../rules/moves { Dancer, Move }
import ./editing
import ./studio
import ./tapping { Tap }

pub type Cargo = fresh(List<Move>) | placed(Stretch)

// What's being carried, and the gap that it would drop into.
pub var cargo: Cargo? = none
pub var landing: Stretch? = none

// A tap that rests or slips lifts its cargo too. That drops nothing, since tapping.stet sees to it.
var pressed_at = dragging.Point { x: 0.0, y: 0.0 }
var is_slipped_tap = true
pub live is_dragging = @cargo is not none and not @is_slipped_tap

pub live drag =
  dragging.drag<Cargo>(on.lift: lift(value), on.follow: aim(), on.drop: drop(), on.cancel: let_go())

pub live moves: List<Move> = match @cargo {
  some(:fresh(moves)) => copy moves
  some(:placed(stretch)) =>
    studio.dance.track(stretch.dancer).slice(stretch.from, stretch.to)?.list() else []
  none => []
}

// Moves that are let go away from the timeline are taken off it.
pub live would_remove = @cargo is some(:placed(_)) and @landing is none

pub fn press_palette(moves: [Move], event: PointerEvent) {
  press(:fresh(moves.list()), :add(moves.list()), event)
}

// Dragging a selected tile takes the whole selection with it.
pub fn press_tile(dancer: Dancer, beat: Size, event: PointerEvent) {
  is_selected = studio.selection.has(dancer, beat)
  stretch = if is_selected { studio.selection } else { Stretch.beat(dancer, beat) }
  press(:placed(stretch), :tile(dancer, beat, event.shift), event)
}

fn press(cargo: Cargo, tap: Tap, event: PointerEvent) {
  if not @is_dragging { tapping.begin(tap, event.handle) }
  if not @drag.begin(cargo, event.handle) { return }
  @pressed_at = @drag.pointer
  @is_slipped_tap = true
}

pub fn is_lifted(dancer: Dancer, beat: Size) -> Bool {
  @cargo is some(:placed(stretch)) and stretch.has(dancer, beat)
}

fn lift(cargo: Cargo) {
  @cargo = cargo
  aim()
}

pub fn aim() {
  if not tapping.is_slip(@pressed_at, @drag.pointer) {
    @is_slipped_tap = false
    studio.end_choice()
  }

  @landing = match @cargo {
    _ if not @is_slipped_tap => gap_at(@drag.pointer.x, @drag.pointer.y)
    some(:placed(stretch)) => Stretch.gap(stretch.dancer, stretch.from)
    else => none
  }
}

// Small hands miss, so anywhere near the timeline counts as the nearest track.
const forgiveness = 10.0

fn gap_at(x: F64, y: F64) -> Stretch? {
  box = try page.rect("#timeline")
  if y < box.y - forgiveness or y > box.y + box.height + forgiveness { return none }
  lanes = Dancer.all.filter_map(dancer => (dancer, try page.rect("#lane-{dancer.name}")))
  (dancer, lane) = lanes.first_where(((_, lane)) => y < lane.y + lane.height) else try lanes.last()
  beat = ((x - lane.x) / lane.width * F64(max_beats)).round()
  Stretch.gap(dancer, beat.to_int_clamped(0, studio.dance.track(dancer).size))
}

fn drop() {
  match (@cargo, @landing) {
    _ if @is_slipped_tap => {}
    (some(:fresh(moves)), some(gap)) => editing.insert(gap, moves)
    (some(:placed(stretch)), some(gap)) => editing.relocate(stretch, gap)
    (some(:placed(stretch)), none) => editing.take_off(stretch)
    else => {}
  }

  let_go()
}

fn let_go() {
  @cargo = none
  @landing = none
}

pub fn cancel() {
  @drag.stop()
  let_go()
}

// A key or another tab can change the dance during a drag, and then what was lifted may have gone.
task let_go_at_an_edit {
  restart on studio.dance

  cancel()
}
