// What the palette, the tools and the keys do to the timeline.
import widgets/toasts
import ../rules/change { Change }
import ../rules/dance { Stretch, max_beats }
import ../rules/draft { Draft }
import ../rules/line { Line }
import ../rules/moves { Dancer, Move }
import ../rules/shelf { Title }
import ./playback
import ./studio

pub live has_selection = studio.selection.size() > 0
pub live can_remove = studio.selection.to > 0

pub fn add(moves: [Move]) { attempt(studio.draft.added(moves)) }

pub fn insert(gap: Stretch, moves: [Move]) { attempt(studio.draft.replaced(gap, moves)) }

pub fn relocate(stretch: Stretch, gap: Stretch) { attempt(studio.draft.relocated(stretch, gap)) }

pub fn take_off(stretch: Stretch) { attempt(studio.draft.replaced(stretch, [])) }

pub fn make(change: Change) {
  attempt(studio.draft.replaced(change.stretch(), change.moves()))
}

pub fn do_again() {
  if @has_selection { attempt(studio.draft.doubled()) }
}

// Each selected move becomes this one, so the moves after them keep their beats.
pub fn swap_for(move: Move) {
  attempt(studio.draft.replaced(studio.selection, List.filled(studio.selection.size(), move)))
}

pub fn remove() {
  if studio.draft.removed() is some(edited) { apply(edited) }
}

pub fn undo() {
  if studio.undo_edit() { playback.show(studio.selection) }
}

pub fn redo() {
  if studio.redo_edit() { playback.show(studio.selection) }
}

pub fn open(title: Title) {
  studio.open(title)
  playback.scrub(0.0)
}

// It may have been removed here, or in another tab.
task leave_a_removed_dance {
  run while studio.is_removed

  studio.leave_for_my_dance()
  playback.scrub(0.0)
}

pub fn start_over() {
  studio.start_over()
  playback.scrub(0.0)
  toasts.show("Started over. Undo brings your moves back.")
}

pub fn pick(stretch: Stretch) {
  studio.select(stretch)
  playback.show(stretch)
}

pub fn pick_line(line: Line, first_place: Stretch) {
  pick(first_place)
  studio.choose(line)
}

pub fn pick_end(dancer: Dancer) { pick(studio.dance.end_of(dancer)) }

// Stretches the selection to take in a beat, if that's on the same track.
pub fn extend_to(dancer: Dancer, beat: Size) {
  now = studio.selection
  if dancer != now.dancer { return pick(Stretch.beat(dancer, beat)) }
  studio.select(Stretch { dancer, from: min(now.from, beat), to: max(now.to, beat + 1) })
}

fn attempt(edited: Draft?) {
  draft = edited else return say_full()
  apply(draft)
}

fn apply(edited: Draft) {
  studio.accept(edited)
  playback.show(edited.selection)
}

// It's said once, however many times a child presses in the meantime.
action say_full() {
  skip if running

  toasts.show(
    "That won't fit. A track has room for {max_beats} moves.",
    kind: :warning,
    duration: 4s,
  )
  await sleep(4s)
}
