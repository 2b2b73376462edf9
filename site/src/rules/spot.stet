// Where a dancer is in the program at some beat. The highlight and the loop counts are drawn from
// it.
import ./blocks { Block, beats_of, block_beats, calls_exist, repeated, unfold, unfold_block }
import ./moves { Dancer, Move }
import ./program { Program }

part lemmas/spot

// `line` is a position in a list of blocks, and `inner` goes on inside that block. `done` is how
// many times the loop has already been all the way round.
pub type Spot =
  | on_move(line: Size)
  | in_loop(line: Size, done: Size, inner: Spot)
  | in_call(line: Size, routine: Size, inner: Spot)

pub fn Spot.line(self) -> Size {
  match self {
    :on_move(line) | :in_loop(line, _, _) | :in_call(line, _, _) => line
  }
}

// The part of this spot that's in a routine's own lines, if it goes through that routine.
pub fn Spot.within(self, routine: Int) -> Spot? {
  claim result == calls_around(self).first_where(call => call.0 == routine)?.1

  match self {
    :on_move(_) => none
    :in_loop(_, _, inner) => inner.within(routine)
    :in_call(_, called, inner) => if called == routine { inner } else { inner.within(routine) }
  }
}

// The routines that a spot goes through, from the outside in, each with the part that's in it.
spec fn calls_around(spot: Spot) -> [(Size, Spot)] {
  match spot {
    :on_move(_) => []
    :in_loop(_, _, inner) => calls_around(inner)
    :in_call(_, routine, inner) => [(routine, inner)] + calls_around(inner)
  }
}

// The spot is on a line that says `move`, and someone who follows these blocks has done exactly
// `beat` moves when they get to it, with the loop counts that it gives.
pub spec fn is_reached(
  program: Program,
  blocks: [Block],
  spot: Spot,
  beat: Int,
  move: Move,
) -> Bool {
  decreases depth(spot)

  if spot.line() >= blocks.size { return false }
  rest = beat - unfold(blocks[..spot.line()], program.phrases).size
  match (spot, blocks[spot.line()]) {
    (:on_move(_), :move(written)) => rest == 0 and written == move
    (:in_loop(_, done, inner), :repeat(times, body)) => done < times
      and is_reached(program, body, inner, rest - done * unfold(body, program.phrases).size, move)
    (:in_call(_, routine, inner), :call(called)) => routine == called
      and routine < program.routines.size
      and is_reached(program, program.routines[routine], inner, rest, move)
    else => false
  }
}

// The spot is reached at this beat, and its line says the move that the blocks have there.
pub spec fn is_at(program: Program, blocks: [Block], spot: Spot, beat: Int) -> Bool {
  moves = unfold(blocks, program.phrases)
  0 <= beat < moves.size and is_reached(program, blocks, spot, beat, moves[beat])
}

// How many of a routine's moves have been done since it was called, by someone who's at this spot
// at this beat. It's -1 if they aren't in that routine.
pub spec fn beat_in_routine(
  program: Program,
  blocks: [Block],
  spot: Spot,
  beat: Int,
  routine: Size,
) -> Int {
  decreases depth(spot)

  if spot.line() >= blocks.size { return -1 }
  rest = beat - unfold(blocks[..spot.line()], program.phrases).size
  match (spot, blocks[spot.line()]) {
    (:in_loop(_, done, inner), :repeat(_, body)) => beat_in_routine(
      program,
      body,
      inner,
      rest - done * unfold(body, program.phrases).size,
      routine,
    )
    (:in_call(_, called, _), _) if called == routine => rest
    (:in_call(_, called, inner), _) if called < program.routines.size =>
      beat_in_routine(program, program.routines[called], inner, rest, routine)
    else => -1
  }
}

pub spec fn depth(spot: Spot) -> Int {
  claim result >= 0

  match spot {
    :on_move(_) => 0
    :in_loop(_, _, inner) | :in_call(_, _, inner) => 1 + depth(inner)
  }
}

// It's none once the dancer has finished.
pub fn locate(program: Program, dancer: Dancer, beat: Size) -> Spot? {
  spec moves = unfold(program.script(dancer), program.phrases)
  claim (result is none) == (beat >= moves.size)
  claim if result is some(spot) {
    is_reached(program, program.script(dancer), spot, beat, moves[beat])
  }

  if beat >= beats_of(program.script(dancer), program.phrases) { return none }
  find(program, program.script(dancer), beat)
}

fn find(program: Program, blocks: [Block], beat: Size) -> Spot {
  proved require beat < unfold(blocks, program.phrases).size
  claim is_reached(program, blocks, result, beat, unfold(blocks, program.phrases)[beat])

  (line, rest) = line_at(blocks, program.phrases, beat)
  match blocks[line] {
    :move(_) => :on_move(line)
    :repeat(times, body) => {
      each_time = beats_of(body, program.phrases)
      proof repeats_in_step(unfold(body, program.phrases), times, rest)
      :in_loop(line, rest / each_time, find(program, body, rest % each_time))
    }
    :call(routine) => {
      proof routine_means_phrase(program, routine)
      :in_call(line, routine, find(program, program.routines[routine], rest))
    }
  }
}

// The line that a beat falls in, and how many of that line's own beats come before it.
fn line_at(blocks: [Block], phrases: [List<Move>], beat: Size) -> (Size, Size) {
  proved require beat < unfold(blocks, phrases).size
  claim result.0 < blocks.size and result.1 == beat - unfold(blocks[..result.0], phrases).size
  claim unfold_block(blocks[result.0], phrases).get(result.1) == unfold(blocks, phrases)[beat]

  var rest = beat
  for line, block in blocks {
    invariant rest == beat - unfold(blocks[..line], phrases).size

    beats = block_beats(block, phrases)
    if rest < beats { return (line, rest) }
    rest -= beats
  }

  never
}
