// The moves that a child can place, and the dancers who do them.
import json { Json }

// Every move takes one beat. Its letter is its key on the keyboard, and spells it in a link.
pub table Move | label: Str   | letter: Str {
  step         | "step"       | "s"
  back         | "step back"  | "b"
  left         | "turn left"  | "l"
  right        | "turn right" | "r"
  hop          | "hop"        | "h"
  twirl        | "twirl"      | "t"
  clap         | "clap"       | "c"
  wait         | "wait"       | "w"
}

pub Move is Json

pub table Dancer | label: Str {
  pip            | "Pip"
  bo             | "Bo"
  luna           | "Luna"
}

pub fn spell(moves: [Move]) -> Text { moves.map(move => "{move.letter}").join("") }

// Reads moves by their letters. Spaces are skipped, so that a dance can be written in groups.
pub fn read_moves(letters: Str) -> List<Move>? {
  var moves = List<Move>()
  for letter in letters.chars {
    if letter == ' ' { continue }
    moves.push(try Move.all.first_where(move => move.letter == "{letter}"))
  }

  moves
}

// This is for letters that are written in the source, where a wrong one is a bug.
pub fn spelled(letters: Str) -> List<Move> {
  read_moves(letters) else panic("a letter isn't a move")
}

expect read_moves("sl h") == [:step, :left, :hop]
expect read_moves("sx") is none

test "moves read back from their letters" (moves: List<Move>) {
  expect read_moves(spell(moves)) == moves
}
