// Plain versions of the rules, for tests to compare with.
import ./moves { Move, spell }
import ./program { Block }

// Writes blocks briefly, as in "3(s 2(h A))", where A is the first routine.
pub fn brief(blocks: [Block]) -> Text {
  blocks
    .map(block => match block {
      :move(move) => spell([move])
      :repeat(times, body) => "{times}({brief(body)})"
      :call(routine) => "{Char(u8('A' + routine))}"
    })
    .join(" ")
}

// Random moves seldom repeat, so this builds a track from a few short phrases, each done a few
// times.
pub fn patterned(phrases: [List<Move>], picks: [(u8, u8)], most: Int = 48) -> List<Move> {
  var moves = List<Move>()
  if phrases.is_empty() { return moves }
  for (which, times) in picks {
    phrase = phrases[Int(which) % min(phrases.size, 4)]
    moves.extend(phrase.first_items(5).repeat(1 + Int(times) % 4))
  }

  moves.truncate(most)
  moves
}
