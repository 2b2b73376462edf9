// The lemmas behind the claims of spans.stet and line.stet.
part of spans

pub proof fn line_is_there(
  track: [Move],
  from: Int,
  blocks: [Block],
  phrases: [List<Move>],
  line: Size,
) {
  require line < blocks.size and has_at(track, from, unfold(blocks, phrases))
  claim has_at(
    track,
    from + unfold(blocks[..line], phrases).size,
    unfold_block(blocks[line], phrases),
  )
}

pub proof fn round_is_there(track: [Move], from: Int, moves: [Move], times: Int, done: Int) {
  require 0 <= done < times and has_at(track, from, repeated(moves, times))
  claim has_at(track, from + done * moves.size, moves)

  if done < times - 1 { round_is_there(track, from, moves, times - 1, done) }
}

proof fn span_is_true(
  program: Program,
  track: [Move],
  blocks: [Block],
  from: Int,
  levels: Int,
  span: Span,
) {
  require is_span(program, blocks, from, levels, span)
    and has_at(track, from, unfold(blocks, program.phrases))
  decreases (levels, 1)
  claim is_true_of(span, track, program.phrases)

  prove every line in 0..blocks.size {
    if is_line_span(
      program,
      blocks[line],
      from + unfold(blocks[..line], program.phrases).size,
      levels,
      span,
    ) {
      is_true_of(span, track, program.phrases)
    }
  } by {
    line_span_is_true(
      program,
      track,
      blocks[line],
      from + unfold(blocks[..line], program.phrases).size,
      levels,
      span,
    )
  }
}

proof fn line_span_is_true(
  program: Program,
  track: [Move],
  block: Block,
  from: Int,
  levels: Int,
  span: Span,
) {
  require is_line_span(program, block, from, levels, span)
    and has_at(track, from, unfold_block(block, program.phrases))
  decreases (levels, 0)
  claim is_true_of(span, track, program.phrases)

  if block is :repeat(times, body) {
    moves = unfold(body, program.phrases)
    prove every done in 0..times {
      if is_body_span(
        program,
        body,
        from + done * moves.size,
        :round(done + 1, times),
        levels,
        span,
      ) {
        is_true_of(span, track, program.phrases)
      }
    } by {
      round_is_there(track, from, moves, times, done)
      if levels > 0 {
        span_is_true(program, track, body, from + done * moves.size, levels - 1, span)
      }
    }
  } else if block is :call(routine) {
    routine_means_phrase(program, routine)
    if levels > 0 {
      span_is_true(program, track, program.routines[routine], from, levels - 1, span)
    }
  }
}
