// A change of one move on the timeline.
import ./dance { Dance, Stretch, max_beats }
import ./moves { Dancer, Move }

// An added move goes in before the beat.
pub type Fix = swap(Move) | add(Move) | remove

pub data Change { dancer: Dancer, beat: Size, fix: Fix }

pub fn Change.stretch(self) -> Stretch {
  if @fix is :add(_) { Stretch.gap(@dancer, @beat) } else { Stretch.beat(@dancer, @beat) }
}

pub fn Change.moves(self) -> List<Move> {
  match @fix {
    :swap(move) | :add(move) => [move]
    :remove => []
  }
}

// It's none if the beat isn't on the track, or there's no room to add a move.
pub fn Change.applied_to(self, dance: Dance) -> Dance? {
  spec was = dance.track(@dancer)
  claim (result is not none)
    == if @fix is :add(_) { @beat <= was.size < max_beats } else { @beat < was.size }

  // It changes the one move that it names, and nothing else.
  claim if result is some(now) {
    now.track(@dancer) == match @fix {
      :swap(move) => was[..@beat] + [move] + was[@beat + 1..]
      :add(move) => was[..@beat] + [move] + was[@beat..]
      :remove => was[..@beat] + was[@beat + 1..]
    }
  }

  claim if result is some(now) {
    every other: Dancer { other == @dancer or now.track(other) == dance.track(other) }
  }

  dance.replaced(@stretch(), @moves())
}

pub fn Change.is_beside(self, other: Change) -> Bool {
  @dancer == other.dancer and (@beat - other.beat).abs() <= 1
}
