// A dance that's being edited, with the part of it that's selected.
import ./dance { Dance, Stretch, max_beats }
import ./moves { Dancer, Move }

pub type Draft { pub readonly dance: Dance, pub readonly selection: Stretch }
  claim @selection.to <= @dance.track(@selection.dancer).size

pub fn Draft.new(dance: Dance) -> Draft { Draft { dance, selection: dance.end_of(:pip) } }

// A stretch that isn't on the track is ignored.
pub fn Draft.select(edit self, stretch: Stretch) {
  if stretch.to <= @dance.track(stretch.dancer).size { @selection = stretch }
}

// Puts moves in place of a stretch, and selects them. Each edit returns none if it can't be made.
pub fn Draft.replaced(self, stretch: Stretch, moves: [Move]) -> Draft? {
  claim result?.dance == @dance.replaced(stretch, moves)
  claim if result is some(now) { now.dance.moves_in(now.selection) == moves }

  dance = try @dance.replaced(stretch, moves)
  Draft { dance, selection: Stretch { ..stretch, to: stretch.from + moves.size } }
}

// New moves go after the selection.
pub fn Draft.added(self, moves: [Move]) -> Draft? {
  @replaced(Stretch.gap(@selection.dancer, @selection.to), moves)
}

pub fn Draft.doubled(self) -> Draft? { @added(@dance.moves_in(@selection)) }

// With only a gap selected, this removes the move before it, as Backspace does in text.
pub fn Draft.removed(self) -> Draft? {
  if @selection.size() > 0 { return @replaced(@selection, []) }
  if @selection.from == 0 { return none }
  @replaced(Stretch.beat(@selection.dancer, @selection.from - 1), [])
}

// Carries a stretch to a gap, which is counted as it was before the stretch was lifted.
pub fn Draft.relocated(self, stretch: Stretch, gap: Stretch) -> Draft? {
  require stretch.to <= @dance.track(stretch.dancer).size

  // A drag to a gap on a track is refused only if that's another track, with no room.
  spec target = @dance.track(gap.dancer)
  claim if gap.from <= target.size {
    (result is none) == (gap.dancer != stretch.dancer and target.size + stretch.size() > max_beats)
  }

  // The moves land on the gap's track, just after those others that were before the gap.
  spec lifted_before = if gap.dancer == stretch.dancer {
    min(gap.from, stretch.to) - min(gap.from, stretch.from)
  } else {
    0
  }

  claim if result is some(now) {
    now.selection.dancer == gap.dancer and now.selection.from == gap.from - lifted_before
  }

  // A drag never loses a move or makes a new one.
  claim if result is some(now) { now.dance.move_count() == @dance.move_count() }
  claim if result is some(now) {
    now.dance.moves_in(now.selection) == @dance.moves_in(stretch)
  }

  // Every other move stays on its track, in the same order.
  claim if result is some(now) {
    every dancer: Dancer {
      moves_outside(now.dance, now.selection, dancer) == moves_outside(@dance, stretch, dancer)
    }
  }

  is_later = gap.dancer == stretch.dancer and gap.from > stretch.from
  at = if is_later { max(gap.from - stretch.size(), stretch.from) } else { gap.from }
  lifted = try @replaced(stretch, [])
  lifted.replaced(Stretch.gap(gap.dancer, at), @dance.moves_in(stretch))
}

spec fn moves_outside(dance: Dance, stretch: Stretch, dancer: Dancer) -> [Move] {
  require stretch.to <= dance.track(stretch.dancer).size

  track = dance.track(dancer)
  if dancer == stretch.dancer { track[..stretch.from] + track[stretch.to..] } else { track }
}

// The move just before the selection for a step of -1, or just after it for 1. Before the first
// move comes the gap at the start, so that something can be added there.
pub fn Draft.neighbor(self, step: Int) -> Stretch {
  @nearest(@selection.dancer, if step < 0 { @selection.from - 1 } else { @selection.to })
}

// The move on the same beat, a track up for a step of -1 or a track down for 1.
pub fn Draft.level_with(self, step: Int) -> Stretch {
  dancer = Dancer.all.get(Int(@selection.dancer) + step) else @selection.dancer
  @nearest(dancer, @selection.to - 1)
}

fn Draft.nearest(self, dancer: Dancer, beat: Int) -> Stretch {
  at = min(beat, @dance.track(dancer).size - 1)
  if at < 0 { Stretch.gap(dancer, 0) } else { Stretch.beat(dancer, at) }
}

// The selection with its neighbor on one side.
pub fn Draft.widened(self, step: Int) -> Stretch {
  if step < 0 {
    return Stretch { ..@selection, from: max(@selection.from - 1, 0) }
  }

  Stretch { ..@selection, to: min(@selection.to + 1, @dance.track(@selection.dancer).size) }
}
