import ./change { Fix }
import ./helpers { drawn_dance }
import ./moves { Dancer, Move, spelled }

fn hints_for(dance: Dance) -> List<Hint> {
  var search = Search(dance)
  while search.step() {}

  search.hints()
}

fn hint(dancer: Dancer, beat: Size, fix: Fix, saves: Int) -> Hint {
  Hint { change: Change { dancer, beat, fix }, lines_saved: saves }
}

test "a wrong move in a loop is pointed out" {
  // A s r h A, with a routine A for 2(s l h), is 10 lines, and 5(s l h) is 4.
  expect hints_for(Dance.spelled("slh slh srh slh slh")) == [hint(:pip, 7, :swap(:left), 6)]
}

test "a move too many and a move that's missing are pointed out" {
  expect hints_for(Dance.spelled("", bo: "slh slh c slh slh")) == [hint(:bo, 6, :remove, 4)]
  expect hints_for(Dance.spelled("slhc slhc slh")).first() == hint(:pip, 11, :add(:clap), 3)
}

test "two dancers who nearly share a routine can be mended from either side" {
  // Twelve lines would become a routine of 1 + 6, and two calls.
  expect hints_for(Dance.spelled("slhctb", bo: "slwctb"))
    == [hint(:pip, 2, :swap(:wait), 3), hint(:bo, 2, :swap(:hop), 3)]
}

test "there's no hint for a tidy dance, or for a small saving" {
  expect hints_for(Dance()).is_empty()
  expect hints_for(Dance.spelled("sssr sssr sssr sssr")).is_empty()
  expect hints_for(Dance.spelled("hhch")).is_empty()
}

test "a full track isn't told to add a move" {
  hints = hints_for(Dance.spelled("w" + "slhc".repeat(11) + "slh"))
  expect hints.all(it => it.change.fix is not :add(_))
}

test "any one slip in a long loop is found" (beat: u8, wrong: Move) {
  var moves = spelled("slhc".repeat(6))
  at = Int(beat) % moves.size
  right = replace(edit moves[at], wrong)
  if wrong == right { return }
  expect hints_for(Dance(luna: moves)).first()?.change
    == Change { dancer: :luna, beat: at, fix: :swap(right) }
}

test "a slip is found among many likelier ones" {
  hints = hints_for(Dance.spelled("bbsswwwbbssw", bo: "bbsswwwbbshw"))
  expect hints.has(hint(:bo, 10, :swap(:step), 3))
}

// Every track that's one move different.
fn one_move_from(track: [Move]) -> List<List<Move>> {
  var tracks = Set<List<Move>>()
  for at in 0..=track.size {
    (before, after) = (track[..at], track[min(at + 1, track.size)..])
    tracks.add(before + after)
    for move in Move.all {
      tracks.add(before + [move] + after)
      tracks.add(before + [move] + track[at..])
    }
  }

  tracks.keys()
}

// Folds the dance again for every change that there is.
fn most_saved(dance: Dance) -> Int {
  lines_now = fold(dance).line_count()
  var most = 0
  for index, track in dance.tracks {
    for changed in one_move_from(track) {
      var tracks = copy dance.tracks
      tracks[index] = changed
      lines = fold(Dance(pip: tracks[0], bo: tracks[1], luna: tracks[2])).line_count()
      most = max(most, lines_now - lines)
    }
  }

  most
}

// The figures are what the search manages now, on dances that never change.
test "nearly every dance that a full search has a hint for gets one, and gets the best" {
  set_time_limit(120s)
  var deserving = 0, hinted = 0, best = 0
  for seed in 0..400 {
    dance = drawn_dance(seed, most: if seed < 360 { 12 } else { 24 })
    most = most_saved(dance)
    if most < 3 { continue }
    offered = hints_for(dance).first()?.lines_saved
    deserving += 1
    if offered is not none { hinted += 1 }
    if offered == most { best += 1 }
  }

  expect deserving == 227
  expect hinted >= 221
  expect best >= 219
}

test "there are at most three hints, for different places, and the best is first" (seed: u16) {
  hints = hints_for(drawn_dance(seed, most: 24))
  expect hints.size <= 3
  for later, it in hints {
    for earlier in hints[..later] {
      expect earlier.lines_saved >= it.lines_saved
      expect earlier.change.dancer != it.change.dancer
        or (earlier.change.beat - it.change.beat).abs() > 1
    }
  }
}

test "a slip on each track gets a hint each" {
  hints =
    hints_for(Dance.spelled("slh slh srh slh slh", bo: "tbc tbc w tbc tbc", luna: "rw rw rc rw rw"))
  expect hints.map(it => it.change.dancer).sorted_by(dancer => Int(dancer)) == [:pip, :bo, :luna]
}

// Taking the clap out would save as much, but would bring the wait forward.
test "in a tie a swap is offered, so that later moves keep their beats" {
  expect hints_for(Dance.spelled("hhhchhh w")) == [hint(:pip, 3, :swap(:hop), 3)]
}
