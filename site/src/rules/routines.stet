// Searches for the phrases that are worth making into routines. Nothing here has to be right for
// the program to be right, since `Program.of` writes and checks whatever is proposed.
import ./dance { Dance }
import ./loops { lines_needed }
import ./moves { Move }

// Every stretch of two or more moves that's done twice, on one track or on two, and that's as long
// as it can be without the two copies differing or overlapping.
pub fn shared_phrases(dance: Dance) -> List<List<Move>> {
  var found = Set<List<Move>>()
  for i, first in dance.tracks {
    for j, second in dance.tracks {
      for shift in 0..second.size {
        if shift == 0 and j <= i { continue }
        longest = if i == j { shift } else { first.size }
        add_matches(edit found, first, second[shift..], longest)
      }
    }
  }

  found.keys()
}

// Lays one list of moves along another, and adds each run where they agree.
fn add_matches(edit found: Set<List<Move>>, first: [Move], second: [Move], longest: Int) {
  end = min(first.size, second.size)
  var start = 0
  for at in 0..=end {
    if at < end and first[at] == second[at] { continue }
    size = min(at - start, longest)
    if size >= 2 { found.add(first[start..start + size].list()) }
    start = at + 1
  }
}

// Adds the candidate that saves the most lines, and then drops any phrase that it has made
// needless. It's none if no candidate saves any.
pub fn improve(dance: Dance, phrases: [List<Move>], candidates: [List<Move>]) -> List<List<Move>>? {
  // In a tie, the longer phrase wins, since it says more in one name.
  best =
    try candidates.min_by(phrase => (lines_with(dance, including(phrases, phrase)), -phrase.size))
  more = including(phrases, best)
  if lines_with(dance, more) >= lines_with(dance, phrases) { return none }
  without_needless(dance, more)
}

fn without_needless(dance: Dance, take phrases: List<List<Move>>) -> List<List<Move>> {
  now = lines_with(dance, phrases)
  for routine in 0..phrases.size {
    fewer = phrases[..routine] + phrases[routine + 1..]
    if lines_with(dance, fewer) <= now { return without_needless(dance, fewer) }
  }

  phrases
}

// The phrases are kept shortest first, so that a routine can call any that fits inside it.
fn including(phrases: [List<Move>], phrase: [Move]) -> List<List<Move>> {
  var more = phrases.list()
  more.insert(phrases.partition_point(other => other.size <= phrase.size), phrase.list())
  more
}

fn lines_with(dance: Dance, phrases: [List<Move>]) -> Int {
  var lines = dance.tracks.sum(track => lines_needed(track, phrases))
  for routine, phrase in phrases { lines += 1 + lines_needed(phrase, phrases[..routine]) }

  lines
}
