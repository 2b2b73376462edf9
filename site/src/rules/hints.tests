import ./change { Fix }
import ./moves { Dancer, Move, spelled }

fn hints_for(dance: Dance) -> List<Hint> {
  var search = Search(dance)
  while search.step() {}

  search.hints()
}

fn hint(dancer: Dancer, beat: Size, fix: Fix, saves: Int) -> Hint {
  Hint { change: Change { dancer, beat, fix }, lines_saved: saves }
}

test "a wrong move in a loop is pointed out" {
  // A s r h A, with a routine A for 2(s l h), is 10 lines, and 5(s l h) is 4.
  expect hints_for(Dance.spelled("slh slh srh slh slh")) == [hint(:pip, 7, :swap(:left), 6)]
}

test "so are a move too many and a move that's missing" {
  expect hints_for(Dance.spelled("", bo: "slh slh c slh slh")) == [hint(:bo, 6, :remove, 4)]
  expect hints_for(Dance.spelled("slhc slhc slh")).first() == hint(:pip, 11, :add(:clap), 3)
}

test "two dancers who nearly share a routine can be mended from either side" {
  // Twelve lines would become a routine of 1 + 6, and two calls.
  expect hints_for(Dance.spelled("slhctb", bo: "slwctb"))
    == [hint(:pip, 2, :swap(:wait), 3), hint(:bo, 2, :swap(:hop), 3)]
}

test "there's no hint for a tidy dance, or for a small saving" {
  expect hints_for(Dance()).is_empty()
  expect hints_for(Dance.spelled("sssr sssr sssr sssr")).is_empty()
  expect hints_for(Dance.spelled("hhch")).is_empty()
}

test "a full track isn't told to add a move" {
  hints = hints_for(Dance.spelled("w" + "slhc".repeat(11) + "slh"))
  expect hints.all(it => it.change.fix is not :add(_))
}

test "any one slip in a long loop is found" (beat: u8, wrong: Move) {
  var moves = spelled("slhc".repeat(6))
  at = Int(beat) % moves.size
  right = replace(edit moves[at], wrong)
  if wrong == right { return }
  expect hints_for(Dance(luna: moves)).first()?.change
    == Change { dancer: :luna, beat: at, fix: :swap(right) }
}
