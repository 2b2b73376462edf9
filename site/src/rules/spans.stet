// Which beats of the timeline each loop and each call covers.
import ./blocks { Block, beats_of, block_beats, repeated, unfold, unfold_block }
import ./dance { Dance, Stretch }
import ./moves { Dancer, Move }
import ./program { Program }
import ./spot { routine_means_phrase }

part lemmas/spans

// A loop has a span for each time round, and `count` goes from 1 to `times`.
pub type Cause = round(count: Int, times: Size) | call(routine: Size)

// `depth` is how many other spans this one is inside.
pub data Span { stretch: Stretch, depth: Int, cause: Cause }

pub fn spans_of(program: Program, dancer: Dancer) -> List<Span> {
  claim every span: Span {
    result.has(span)
      == (span.stretch.dancer == dancer
        and is_span(program, program.script(dancer), 0, span.depth, span))
  }

  spans_in(program, program.script(dancer), Stretch.gap(dancer, 0), 0)
}

fn spans_in(program: Program, blocks: [Block], start: Stretch, depth: Int) -> List<Span> {
  claim every span: Span {
    result.has(span)
      == (span.stretch.dancer == start.dancer
        and is_span(program, blocks, start.from, span.depth - depth, span))
  }

  var spans = List<Span>()
  for line, block in blocks {
    spans.append(line_spans(program, block, stretch_of_line(program, blocks, line, start), depth))
  }

  spans
}

fn line_spans(program: Program, block: Block, whole: Stretch, depth: Int) -> List<Span> {
  proved require whole.size() == unfold_block(block, program.phrases).size
  claim every span: Span {
    result.has(span)
      == (span.stretch.dancer == whole.dancer
        and is_line_span(program, block, whole.from, span.depth - depth, span))
  }

  match block {
    :move(_) => []
    :repeat(times, body) => {
      each_time = beats_of(body, program.phrases)
      var spans = List<Span>()
      for done in 0..times {
        invariant every span: Span {
          spans.has(span)
            == (span.stretch.dancer == whole.dancer and any earlier in 0..done {
              is_body_span(
                program,
                body,
                whole.from + earlier * each_time,
                :round(earlier + 1, times),
                span.depth - depth,
                span,
              )
            })
        }

        stretch = Stretch.of_size(whole.dancer, whole.from + done * each_time, each_time)
        spans.append(body_spans(program, body, Span {
          stretch,
          depth,
          cause: :round(done + 1, times),
        }))
      }

      spans
    }
    :call(routine) => {
      body = program.routines[routine]
      proof routine_means_phrase(program, routine)
      body_spans(program, body, Span { stretch: whole, depth, cause: :call(routine) })
    }
  }
}

// A span, followed by those inside it.
fn body_spans(program: Program, body: [Block], outer: Span) -> List<Span> {
  proved require outer.stretch.size() == unfold(body, program.phrases).size
  claim every span: Span {
    result.has(span)
      == (span.stretch.dancer == outer.stretch.dancer
        and is_body_span(
          program,
          body,
          outer.stretch.from,
          outer.cause,
          span.depth - outer.depth,
          span,
        ))
  }

  [outer] + spans_in(program, body, outer.stretch, outer.depth + 1)
}

// The beats of one line, in a list of blocks that begins where `start` does.
pub fn stretch_of_line(program: Program, blocks: [Block], line: Size, start: Stretch) -> Stretch {
  require line < blocks.size
  claim result.dancer == start.dancer
  claim result.from == start.from + unfold(blocks[..line], program.phrases).size
  claim result.size() == unfold_block(blocks[line], program.phrases).size

  from = start.from + beats_of(blocks[..line], program.phrases)
  Stretch.of_size(start.dancer, from, block_beats(blocks[line], program.phrases))
}

// Where a routine is first done, by the preferred dancer if they do it at all.
pub fn first_use(program: Program, routine: Size, preferred: Dancer) -> Stretch? {
  claim match result {
    some(stretch) => any span in spans_of(program, stretch.dancer) {
      span.stretch == stretch and span.cause == :call(routine)
    }
    none => every dancer: Dancer {
      every span in spans_of(program, dancer) { span.cause != :call(routine) }
    }
  }

  claim if spans_of(program, preferred).any(span => span.cause == :call(routine)) {
    result?.dancer == preferred
  }

  spans = Dancer.all
    .sorted_by(dancer => dancer != preferred)
    .flat_map(dancer => spans_of(program, dancer))
  spans.first_where(span => span.cause == :call(routine))?.stretch
}

// What counts as a span. The claims after this say what that means for the tiles above it.
//
// The span is a round or a call that's `levels` deep in these blocks, if they begin at beat `from`.
spec fn is_span(program: Program, blocks: [Block], from: Int, levels: Int, span: Span) -> Bool {
  decreases (levels, 2)

  levels >= 0 and any line in 0..blocks.size {
    is_line_span(
      program,
      blocks[line],
      from + unfold(blocks[..line], program.phrases).size,
      levels,
      span,
    )
  }
}

spec fn is_line_span(program: Program, block: Block, from: Int, levels: Int, span: Span) -> Bool {
  decreases (levels, 1)

  if levels < 0 { return false }
  match block {
    :move(_) => false
    :repeat(times, body) => any done in 0..times {
      is_body_span(
        program,
        body,
        from + done * unfold(body, program.phrases).size,
        :round(done + 1, times),
        levels,
        span,
      )
    }
    :call(routine) => routine < program.routines.size
      and is_body_span(program, program.routines[routine], from, :call(routine), levels, span)
  }
}

// The span is one go through a body, or is inside that.
spec fn is_body_span(
  program: Program,
  body: [Block],
  from: Int,
  cause: Cause,
  levels: Int,
  span: Span,
) -> Bool {
  decreases (levels, 0)

  if levels > 0 { return is_span(program, body, from, levels - 1, span) }
  levels == 0
    and span.cause == cause
    and span.stretch.from == from
    and span.stretch.to == from + unfold(body, program.phrases).size
}

pub spec fn has_at(track: [Move], from: Int, moves: [Move]) -> Bool {
  0 <= from and from + moves.size <= track.size and track[from..from + moves.size] == moves
}

// A call's band is under just that routine's moves. A round's band is under one of `times` copies
// in a row, and its count says which.
spec fn is_true_of(span: Span, track: [Move], phrases: [List<Move>]) -> Bool {
  if span.stretch.to > track.size { return false }
  moves = track[span.stretch.from..span.stretch.to]
  match span.cause {
    :call(routine) => phrases.get(routine) == moves
    :round(count, times) => 1 <= count <= times
      and has_at(track, span.stretch.from - (count - 1) * moves.size, repeated(moves, times))
  }
}

pub proof fn bands_match_the_tiles(program: Program, dance: Dance, dancer: Dancer, span: Span) {
  require program.unfolds_to(dance) and spans_of(program, dancer).has(span)
  claim span.stretch.dancer == dancer and is_true_of(span, dance.track(dancer), program.phrases)

  span_is_true(program, dance.track(dancer), program.script(dancer), 0, span.depth, span)
}

// If some blocks are done from `start`, then tapping a line selects tiles that are just its moves.
// That's where a loop's body is done from, so the same goes for the lines inside it.
pub proof fn a_line_selects_its_moves(
  program: Program,
  dance: Dance,
  blocks: [Block],
  line: Size,
  start: Stretch,
) {
  spec track = dance.track(start.dancer)

  require line < blocks.size and has_at(track, start.from, unfold(blocks, program.phrases))
  require stretch_of_line(program, blocks, line, start) returns _

  spec stretch = stretch_of_line(program, blocks, line, start)
  claim stretch.to <= track.size
    and dance.moves_in(stretch) == unfold_block(blocks[line], program.phrases)
  claim if blocks[line] is :repeat(times, body) and times > 0 {
    has_at(track, stretch.from, unfold(body, program.phrases))
  }

  line_is_there(track, start.from, blocks, program.phrases, line)
  if blocks[line] is :repeat(times, body) and times > 0 {
    round_is_there(track, stretch.from, unfold(body, program.phrases), times, 0)
  }
}

// A routine's lines are counted from its first use, where its moves are indeed done.
pub proof fn a_routine_starts_at_its_moves(
  program: Program,
  dance: Dance,
  routine: Size,
  preferred: Dancer,
  start: Stretch,
) {
  require program.unfolds_to(dance) and routine < program.routines.size
  require first_use(program, routine, preferred) == start
  claim has_at(
    dance.track(start.dancer),
    start.from,
    unfold(program.routines[routine], program.phrases),
  )

  routine_means_phrase(program, routine)
  if spans_of(program, start.dancer)
        .first_where(span => span.stretch == start and span.cause == :call(routine))
      is some(span) {
    bands_match_the_tiles(program, dance, start.dancer, span)
  }
}
