// Which beats of the timeline each loop and each call covers.
import ./blocks { Block }
import ./dance { Stretch }
import ./moves { Dancer }
import ./program { Program }
import ./spot { beats_of, block_beats }

// A loop has a span for each time round, and `count` goes from 1 to `times`.
pub type Cause = round(count: Int, times: Size) | call(routine: Size)

// `depth` is how many other spans this one is inside.
pub data Span { stretch: Stretch, depth: Int, cause: Cause }

pub fn spans_of(program: Program, dancer: Dancer) -> List<Span> {
  spans_in(program, program.script(dancer), Stretch.gap(dancer, 0), 0)
}

fn spans_in(program: Program, blocks: [Block], start: Stretch, depth: Int) -> List<Span> {
  var spans = List<Span>()
  for line, block in blocks {
    whole = stretch_of_line(program, blocks, line, start)
    if block is :repeat(times, body) {
      each_time = beats_of(body, program.phrases)
      for done in 0..times {
        stretch = Stretch.of_size(start.dancer, whole.from + done * each_time, each_time)
        spans.push(Span { stretch, depth, cause: :round(done + 1, times) })
        spans.append(spans_in(program, body, stretch, depth + 1))
      }
    } else if block is :call(routine) {
      spans.push(Span { stretch: whole, depth, cause: :call(routine) })
      spans.append(spans_in(program, program.routines[routine], whole, depth + 1))
    }
  }

  spans
}

// The beats of one line, in a list of blocks that begins where `start` does.
pub fn stretch_of_line(program: Program, blocks: [Block], line: Size, start: Stretch) -> Stretch {
  from = start.from + beats_of(blocks[..line], program.phrases)
  Stretch.of_size(start.dancer, from, block_beats(blocks[line], program.phrases))
}

// Where a routine is first done, by the preferred dancer if they do it at all.
pub fn first_use(program: Program, routine: Size, preferred: Dancer) -> Stretch? {
  spans = Dancer.all
    .sorted_by(dancer => dancer != preferred)
    .flat_map(dancer => spans_of(program, dancer))
  spans.first_where(span => span.cause == :call(routine))?.stretch
}
