// A dance that's being edited, with the part of it that's selected.
import ./dance { Dance, Stretch }
import ./moves { Dancer, Move }

pub type Draft { pub readonly dance: Dance, pub readonly selection: Stretch }
  claim @selection.to <= @dance.track(@selection.dancer).size

pub fn Draft.new(dance: Dance) -> Draft { Draft { dance, selection: dance.end_of(:pip) } }

// A stretch that isn't on the track is ignored.
pub fn Draft.select(edit self, stretch: Stretch) {
  if stretch.to <= @dance.track(stretch.dancer).size { @selection = stretch }
}

// Puts moves in place of a stretch, and selects them. Each edit returns none if it can't be made.
pub fn Draft.replaced(self, stretch: Stretch, moves: [Move]) -> Draft? {
  dance = try @dance.replaced(stretch, moves)
  Draft { dance, selection: Stretch { ..stretch, to: stretch.from + moves.size } }
}

// New moves go after the selection.
pub fn Draft.added(self, moves: [Move]) -> Draft? {
  @replaced(Stretch.gap(@selection.dancer, @selection.to), moves)
}

pub fn Draft.doubled(self) -> Draft? { @added(@dance.moves_in(@selection)) }

// With only a gap selected, this removes the move before it, as Backspace does in text.
pub fn Draft.removed(self) -> Draft? {
  if @selection.size() > 0 { return @replaced(@selection, []) }
  if @selection.from == 0 { return none }
  @replaced(Stretch.beat(@selection.dancer, @selection.from - 1), [])
}

test "moves are added after the selection, and are then selected" {
  var draft = Draft(Dance.spelled("sh", bo: "ww"))
  expect draft.added([:clap])?.dance == Dance.spelled("shc", bo: "ww")
  draft.select(Stretch.beat(:bo, 0))
  expect draft.added([:hop, :clap])?.dance == Dance.spelled("sh", bo: "whcw")
  expect draft.added([:hop, :clap])?.selection == Stretch { dancer: :bo, from: 1, to: 3 }
}

test "removing takes the selection, or else the move before the gap" {
  var draft = Draft(Dance.spelled("shc"))
  expect draft.removed()?.removed()?.dance == Dance.spelled("s")
  draft.select(Stretch { dancer: :pip, from: 0, to: 2 })
  expect draft.removed()?.dance == Dance.spelled("c")
  expect draft.removed()?.removed() is none
  expect draft.doubled()?.dance == Dance.spelled("shshc")
}
