// The lemmas behind the claims of spot.stet, marks.stet and spans.stet.
part of spot

proof fn repeats_in_step(moves: [Move], times: Int, at: Int) {
  require 0 <= at < repeated(moves, times).size
  claim moves.size > 0 and at / moves.size < times
  claim repeated(moves, times)[at] == moves[at % moves.size]
}

pub proof fn routine_means_phrase(program: Program, routine: Size) {
  require routine < program.routines.size
  claim unfold(program.routines[routine], program.phrases) == program.phrases[routine]

  ignores_later_phrases(program.routines[routine], program.phrases, routine)
}

proof fn ignores_later_phrases(blocks: [Block], phrases: [List<Move>], known: Size) {
  require known <= phrases.size and blocks.all(block => calls_exist(block, known))
  claim unfold(blocks, phrases[..known]) == unfold(blocks, phrases)

  prove every block in blocks {
    unfold_block(block, phrases[..known]) == unfold_block(block, phrases)
  } by {
    if block is :repeat(_, body) { ignores_later_phrases(body, phrases, known) }
  }
}

// A spot that's reached is within its line's beats, and says the move that the blocks have there.
pub proof fn reached_in_line(program: Program, blocks: [Block], spot: Spot, beat: Int, move: Move) {
  require is_reached(program, blocks, spot, beat, move)
  decreases depth(spot)

  spec rest = beat - unfold(blocks[..spot.line()], program.phrases).size
  claim 0 <= rest < unfold_block(blocks[spot.line()], program.phrases).size
  claim unfold(blocks, program.phrases).get(beat) == move

  match (spot, blocks[spot.line()]) {
    (:in_loop(_, done, inner), :repeat(times, body)) => {
      moves = unfold(body, program.phrases)
      reached_in_line(program, body, inner, rest - done * moves.size, move)
      in_round(moves, times, done, rest - done * moves.size)
    }
    (:in_call(_, routine, inner), _) => {
      reached_in_line(program, program.routines[routine], inner, rest, move)
      routine_means_phrase(program, routine)
    }
    else => {}
  }
}

proof fn in_round(moves: [Move], times: Int, done: Int, at: Int) {
  require 0 <= done < times and 0 <= at < moves.size
  claim repeated(moves, times).get(done * moves.size + at) == moves[at]
}

// The part of a spot that's within a routine is reached in that routine's lines, at the same move.
pub proof fn reached_within(
  program: Program,
  blocks: [Block],
  spot: Spot,
  beat: Int,
  move: Move,
  routine: Size,
) {
  require is_reached(program, blocks, spot, beat, move) and routine < program.routines.size
  decreases depth(spot)

  spec into = beat_in_routine(program, blocks, spot, beat, routine)
  claim match spot.within(routine) {
    some(part) => is_reached(program, program.routines[routine], part, into, move)
    none => into == -1
  }

  rest = beat - unfold(blocks[..spot.line()], program.phrases).size
  match (spot, blocks[spot.line()]) {
    (:in_loop(_, done, inner), :repeat(_, body)) => reached_within(
      program,
      body,
      inner,
      rest - done * unfold(body, program.phrases).size,
      move,
      routine,
    )
    (:in_call(_, called, inner), _) =>
      reached_within(program, program.routines[called], inner, rest, move, routine)
    else => {}
  }
}
