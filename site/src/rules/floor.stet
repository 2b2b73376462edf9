// Where the moves take a dancer on the stage's squares.
import ./moves { Dancer, Move }

pub const columns = 13
pub const rows = 7

// Row 0 is at the back. These limits are what keep a dancer on the stage.
pub type Column = Int where 0 <= it < columns
pub type Row = Int where 0 <= it < rows

// A dancer's square, and which way they face. `turns` counts quarter turns to their own left, from
// facing the audience.
pub data Stance { column: Column, row: Row, turns: Int = 0 }

pub table start_of(dancer: Dancer) -> Stance {
  :pip  => Stance { column: 2, row: 3 }
  :bo   => Stance { column: 6, row: 3 }
  :luna => Stance { column: 10, row: 3 }
}

// The columns and rows that a move tries to go.
pub fn Stance.stride(self, move: Move) -> (Int, Int) {
  (across, down) = [(0, 1), (1, 0), (0, -1), (-1, 0)][@turns.floor_mod(4)]
  match move {
    :step => (across, down)
    :back => (-across, -down)
    else => (0, 0)
  }
}

// A dancer who steps into the edge of the stage stays where they are.
pub fn Stance.after(self, move: Move) -> Stance {
  spec distance = (result.column - @column).abs() + (result.row - @row).abs()
  spec is_at_edge = @column == 0 or @column == columns - 1 or @row == 0 or @row == rows - 1
  claim if move is :step | :back {
    distance == 1 or (distance == 0 and is_at_edge)
  } else {
    distance == 0
  }

  // A step goes the way that the dancer faces, and only an edge on that side stops it.
  spec forward = if move == :step { 1 } else if move == :back { -1 } else { 0 }
  claim (result.column, result.row) == match @turns.floor_mod(4) {
    0 => (@column, (@row + forward).clamp(0, rows - 1))
    1 => ((@column + forward).clamp(0, columns - 1), @row)
    2 => (@column, (@row - forward).clamp(0, rows - 1))
    else => ((@column - forward).clamp(0, columns - 1), @row)
  }

  claim result.turns - @turns == if move == :left { 1 } else if move == :right { -1 } else { 0 }

  (across, down) = @stride(move)
  Stance {
    column: Column.of(@column + across) else @column,
    row: Row.of(@row + down) else @row,
    turns: match move {
      :left => @turns + 1
      :right => @turns - 1
      else => @turns
    },
  }
}

// The dancer's stance at the start of each beat, and at the end.
pub fn route(dancer: Dancer, moves: [Move]) -> List<Stance> {
  var stances: List<Stance> = [start_of(dancer)]
  for beat, move in moves { stances.push(stances[beat].after(move)) }

  stances
}

test "someone who faces the audience and turns left goes to the audience's right" {
  expect route(:bo, [:step, :left, :step, :hop]).last() == Stance { column: 7, row: 4, turns: 1 }
  expect route(:bo, [:right, :back]).last() == Stance { column: 7, row: 3, turns: -1 }
}

test "the edge of the stage stops a dancer" {
  expect route(:pip, List.filled(5, :step)).map(stance => stance.row) == [3, 4, 5, 6, 6, 6]
  expect route(:pip, [:right, :step, :step, :step]).last()?.column == 0
}

test "each dancer can walk to all four edges, and no further" (dancer: Dancer) {
  ends = List.filled_by(4, turns => {
    route(dancer, List.filled(turns, Move.left) + List.filled(20, Move.step))[turns + 20]
  })

  column = start_of(dancer).column
  expect ends.map(end => (end.column, end.row)) == [(column, 6), (12, 3), (column, 0), (0, 3)]
}
