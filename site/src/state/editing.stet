// What the palette, the tools and the keys do to the timeline, or to the chosen line.
import widgets/toasts
import ../rules/change { Change }
import ../rules/dance { Stretch, max_beats }
import ../rules/draft { Draft }
import ../rules/line { Line }
import ../rules/line_edit { Edit, Refusal, edit_line }
import ../rules/moves { Dancer, Move }
import ./choosing
import ./playback
import ./studio

pub live has_selection = studio.selection.size() > 0
pub live has_line = choosing.line is not none
pub live has_loop = choosing.block is some(:repeat(_, _))
pub live can_swap = @has_selection and choosing.block is none | some(:move(_))
pub live can_remove = studio.selection.to > 0

pub fn add_move(move: Move) {
  if @has_line { return change_line(:add(move)) }
  attempt(studio.draft.added([move]))
}

pub fn add_routine(routine: Size) {
  if @has_line { return change_line(:call(routine)) }
  attempt(studio.draft.added(studio.program.phrases[routine]))
}

pub fn insert(gap: Stretch, moves: [Move]) { attempt(studio.draft.replaced(gap, moves)) }

pub fn relocate(stretch: Stretch, gap: Stretch) { attempt(studio.draft.relocated(stretch, gap)) }

pub fn take_off(stretch: Stretch) { attempt(studio.draft.replaced(stretch, [])) }

pub fn make(change: Change) {
  attempt(studio.draft.replaced(change.stretch(), change.moves()))
}

pub fn do_again() {
  if @has_line { return change_line(:again) }
  if @has_selection { attempt(studio.draft.doubled()) }
}

// Each selected move becomes this one, so the moves after them keep their beats.
pub fn swap_for(move: Move) {
  if @has_line { return change_line(:swap(move)) }
  attempt(studio.draft.replaced(studio.selection, List.filled(studio.selection.size(), move)))
}

pub fn remove() {
  if @has_line { return change_line(:remove) }
  if studio.draft.removed() is some(edited) { apply(edited) }
}

// Does nothing unless a line is chosen that the edit suits.
pub fn change_line(change: Edit) {
  (some(line), some(block)) = (copy choosing.line, copy choosing.block) else return
  if not change.suits(block) { return }
  edited = edit_line(studio.program, line, change) catch refusal { return refuse(excuse(refusal)) }
  var draft = Draft(edited.dance)
  draft.select(change.tiles_after(block, studio.selection, edited))
  studio.accept(draft, edited.phrases)
  playback.show(draft.selection)
  order =
    edited.order_in(studio.program) else return toasts.show("Same moves, written another way.")
  if change.line_after(line, block, order) is some(next) { choosing.choose(next) }
}

fn excuse(refusal: Refusal) -> Text {
  :no_room(dancers) = refusal else return "A routine can't do itself."
  names = dancers.map(dancer => "{dancer.label}")
  last = names.size - 1
  who = if last == 0 {
    "{names[0]} has"
  } else {
    "{names[..last].join(", ")} and {names[last]} have"
  }

  "{who} no room. A track holds {max_beats} moves."
}

pub fn undo() {
  if studio.undo_edit() { playback.show(studio.selection) }
}

pub fn redo() {
  if studio.redo_edit() { playback.show(studio.selection) }
}

pub fn start_over() {
  studio.start_over()
  playback.scrub(0.0)
  toasts.show("Started over. Undo brings your moves back.")
}

pub fn pick(stretch: Stretch) {
  studio.select(stretch)
  playback.show(stretch)
}

pub fn pick_line(line: Line, first_place: Stretch) {
  pick(first_place)
  choosing.choose(line)
}

pub fn pick_end(dancer: Dancer) { pick(studio.dance.end_of(dancer)) }

// Stretches the selection to take in a beat, if that's on the same track.
pub fn extend_to(dancer: Dancer, beat: Size) {
  now = studio.selection
  if dancer != now.dancer { return pick(Stretch.beat(dancer, beat)) }
  studio.select(Stretch { dancer, from: min(now.from, beat), to: max(now.to, beat + 1) })
}

fn attempt(edited: Draft?) {
  draft = edited else return refuse("That won't fit. A track has room for {max_beats} moves.")
  apply(draft)
}

fn apply(edited: Draft) {
  studio.accept(edited, copy studio.program.phrases)
  playback.show(edited.selection)
}

var refusals_showing = Set<Text>()

// Each reason is said once, however many times a child presses in the meantime.
action refuse(reason: Text) {
  overlap if running

  if @refusals_showing.has(reason) { return }
  @refusals_showing.add(reason)
  toasts.show(reason, kind: :warning, duration: 4s)
  await sleep(4s)
  _ = @refusals_showing.swap_remove(reason)
}
