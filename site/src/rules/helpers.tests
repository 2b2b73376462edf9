// Plain versions of the rules, for tests to compare with.
import ./dance { Dance }
import ./moves { Move, spell }
import ./blocks { Block }

// Writes blocks briefly, as in "3(s 2(h A))", where A is the first routine.
pub fn brief(blocks: [Block]) -> Text {
  blocks
    .map(block => match block {
      :move(move) => spell([move])
      :repeat(times, body) => "{times}({brief(body)})"
      :call(routine) => "{Char(u8('A' + routine))}"
    })
    .join(" ")
}

// Random moves seldom repeat, so this builds a track from a few short phrases, each done a few
// times.
pub fn patterned(phrases: [List<Move>], picks: [(u8, u8)], most: Int = 48) -> List<Move> {
  var moves = List<Move>()
  if phrases.is_empty() { return moves }
  for (which, times) in picks {
    phrase = phrases[Int(which) % min(phrases.size, 4)]
    moves.extend(phrase.first_items(5).repeat(1 + Int(times) % 4))
  }

  moves.truncate(most)
  moves
}

pub data Recipe { phrases: List<List<Move>>, picks: [List<(u8, u8)>; 3] }

// A dance whose tracks are built from the same phrases, so that they have routines to share.
pub fn Recipe.dance(self, most: Int = 48) -> Dance {
  tracks = @picks.map(picks => patterned(@phrases, picks, most: most))
  Dance(pip: tracks[0], bo: tracks[1], luna: tracks[2])
}
