import random
import ./fold { fold }
import ./helpers { brief, drawn_dance, patterned }
import ./moves { spelled }

fn folded(letters: Str) -> Text { brief(write(spelled(letters), [])) }

expect folded("") == ""
expect folded("hhh") == "3(h)"
expect folded("sl sl") == "2(s l)"
expect folded("sssr sssr sssr sssr") == "4(3(s) r)"
expect folded("w hch hch c") == "w 2(h c h) c"
expect folded("h".repeat(48)) == "48(h)"

// A loop of two hops would be two lines, which is no shorter.
expect folded("hh") == "h h"

// Taking all five hops first would leave the loop without its start.
expect folded("hhhh hcs hcs") == "4(h) 2(h c s)"

test "a phrase is called where that's shorter, in loops too" {
  phrases = [spelled("slh")]
  expect brief(write(spelled("c slh slh slh w slh"), phrases)) == "c 3(A) w A"
}

test "a call is looped even if its phrase is itself a loop" {
  expect brief(write(spelled("lbbs".repeat(9)), [spelled("lbbs".repeat(3))])) == "3(A)"
}

test "a loop's body can have a call that runs from one round of a shorter loop into the next" {
  phrases = [spelled("bcsw"), spelled("bcswwr bcsww")]
  expect brief(write(spelled("bcswwr".repeat(8)), phrases)) == "4(B r)"
}

test "a loop is left out where the program is as short without it" {
  // "2(s h) 3(h)" is five lines too.
  expect folded("shs hhhh") == "s h s 4(h)"

  // "3(h) s" is three lines too.
  expect brief(write(spelled("hhhs"), [spelled("hs")])) == "h h A"
}

// The fewest lines that the moves can be written in, and the fewest loops that it takes to get that
// short. It tries every split, every loop and every call, for each part of the moves.
fn fewest(moves: [Move], phrases: [List<Move>] = []) -> (Int, Int) {
  var known = Map<(Int, Int), (Int, Int)>()
  for size in 1..=moves.size {
    for from in 0..=moves.size - size {
      part = moves[from..from + size]
      var ways: List<(Int, Int)> = [(size, 0)]
      if phrases.any(phrase => phrase == part) { ways.push((1, 0)) }
      for cut in 1..size {
        (start, rest) = (known[(from, cut)], known[(from + cut, size - cut)])
        ways.push((start.0 + rest.0, start.1 + rest.1))
        if part == part[..cut].repeat(size / cut) { ways.push((1 + start.0, 1 + start.1)) }
      }

      known[(from, size)] = ways.min() else panic("moves can always be written out")
    }
  }

  known.get((0, moves.size)) else (0, 0)
}

fn lines_and_loops(blocks: [Block]) -> (Int, Int) {
  (count_lines(blocks), brief(blocks).bytes.count(letter => letter == '('))
}

test "no way of writing loops is shorter, or as short with fewer" (
  phrases: List<List<Move>>,
  picks: List<(u8, u8)>,
) {
  moves = patterned(phrases, picks, most: 32)
  expect lines_and_loops(write(moves, [])) == fewest(moves)
}

test "any ten hops and claps are written in the fewest lines, and then the fewest loops" {
  for bits in 0..1024 {
    moves = List.filled_by(10, i => if ((bits >> i) & 1) == 1 { Move.hop } else { Move.clap })
    expect lines_and_loops(write(moves, [])) == fewest(moves)
  }
}

test "no way of writing loops and calls is shorter, or as short with fewer loops" {
  set_time_limit(120s)
  for seed in 0..1500 {
    dance = drawn_dance(seed)
    phrases = fold(dance).phrases
    for track in dance.tracks {
      expect lines_and_loops(write(track, phrases)) == fewest(track, phrases: phrases)
    }
  }
}

// Routines that are cut from the middle of a long loop can be called across its rounds.
test "a long loop is written in the fewest lines, whichever stretches of it are routines" {
  set_time_limit(120s)
  for seed in 0..400 {
    var rng = random.new(seed), round = List<Move>(), phrases = List<List<Move>>()
    for _ in 0..rng.between(1, 6) { round.push(Move.all[rng.below(3)]) }
    moves = round.repeat(48).first_items(rng.between(24, 48)).list()
    for _ in 0..rng.between(1, 3) {
      from = rng.below(6)
      phrases.push(moves[from..from + rng.between(2, 14)].list())
    }

    expect lines_and_loops(write(moves, phrases)) == fewest(moves, phrases: phrases)
  }
}

test "the quick count is the written one" (phrases: List<List<Move>>, picks: List<(u8, u8)>) {
  moves = patterned(phrases, picks)
  known = phrases.first_items(2)
  expect lines_needed(moves, known) == count_lines(write(moves, known))
}
