import ./fold { fold }
import ./helpers { drawn_dance }
import ./moves { Dancer, spell, spelled }
import ./program { Program }

test "any two dancers can share a routine, whichever of them starts it first" {
  (first, second) = (each(0..3), each(0..3))
  if first == second { return }
  waits = each(0..3)
  var tracks = List.filled(3, "")
  tracks[first] = "slhc"
  tracks[second] = "w".repeat(waits) + "slhc"
  program = fold(Dance.spelled(tracks[0], bo: tracks[1], luna: tracks[2]))
  expect program.phrases == [spelled("slhc")] and program.line_count() == 7 + waits
}

test "any one dancer can have a routine of their own" {
  var tracks = List.filled(3, "")
  tracks[each(0..3)] = "slhc w slhc"
  program = fold(Dance.spelled(tracks[0], bo: tracks[1], luna: tracks[2]))
  expect program.phrases == [spelled("slhc")] and program.line_count() == 8
}

// Starts from every two tiles that don't just carry on a match, and sees how far they agree.
fn done_twice(dance: Dance) -> Set<Text> {
  tiles =
    Dancer.all.flat_map(dancer => List.filled_by(dance.track(dancer).size, at => (dancer, at)))
  var found = Set<Text>()
  for index, (one, from) in tiles {
    for (other, other_from) in tiles[index + 1..] {
      (first, second) = (dance.track(one), dance.track(other))
      if from > 0 and other_from > 0 and first[from - 1] == second[other_from - 1] { continue }
      end = if one == other { other_from } else { first.size }
      phrase = first[from..end].common_prefix(second[other_from..])
      if phrase.size >= 2 { found.add(spell(phrase)) }
    }
  }

  found
}

test "every phrase that's done twice is a candidate" (seed: u16) {
  dance = drawn_dance(seed)
  expect shared_phrases(dance).map(phrase => spell(phrase)).sorted()
    == done_twice(dance).keys().sorted()
}

// The fewest lines that come of naming any one stretch of the timeline, as well as `phrases`.
fn fewest_with_one_more(dance: Dance, phrases: [List<Move>]) -> Int {
  var stretches = Set<List<Move>>()
  for track in dance.tracks {
    for from in 0..track.size {
      for to in from + 2..=track.size { stretches.add(track[from..to].list()) }
    }
  }

  programs = stretches.keys().filter_map(stretch => {
    Program.of(dance, (phrases + [copy stretch]).sorted_by(phrase => phrase.size))
  })

  programs.map(program => program.line_count()).min() else dance.move_count()
}

// The search is greedy, and only tries matches that are as long as they can be, so it misses a few.
// The figures are what it manages now, on dances that never change.
test "trying every stretch as a routine seldom does better" {
  set_time_limit(120s)
  var with_routines = 0, beaten = 0
  for seed in 0..500 {
    dance = drawn_dance(seed, most: 24)
    program = fold(dance)
    if not program.routines.is_empty() { with_routines += 1 }
    fewest = min(fewest_with_one_more(dance, []), fewest_with_one_more(dance, program.phrases))
    if fewest < program.line_count() { beaten += 1 }
  }

  expect with_routines >= 418
  expect beaten <= 13
}
