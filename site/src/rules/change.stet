// A change of one move on the timeline.
import ./dance { Dance, Stretch }
import ./moves { Dancer, Move }

// An added move goes in before the beat.
pub type Fix = swap(Move) | add(Move) | remove

pub data Change { dancer: Dancer, beat: Size, fix: Fix }

pub fn Change.stretch(self) -> Stretch {
  if @fix is :add(_) { Stretch.gap(@dancer, @beat) } else { Stretch.beat(@dancer, @beat) }
}

pub fn Change.moves(self) -> List<Move> {
  match @fix {
    :swap(move) | :add(move) => [move]
    :remove => []
  }
}

pub fn Change.applied_to(self, dance: Dance) -> Dance? { dance.replaced(@stretch(), @moves()) }

pub fn Change.is_beside(self, other: Change) -> Bool {
  @dancer == other.dancer and (@beat - other.beat).abs() <= 1
}
