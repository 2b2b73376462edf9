// One line of a program, and the places on the timeline that it stands for.
import ./blocks { Block, beats_of, unfold, unfold_block }
import ./dance { Dance, Stretch }
import ./moves { Dancer, Move }
import ./program { Program }
import ./spans {
  bands_match_the_tiles, has_at, line_is_there, round_is_there, spans_of, stretch_of_line,
}
import ./spot { routine_means_phrase }

pub type Home = script(Dancer) | routine(Size)

// `loops` has the position of each loop that it's in, from the outside in, and `at` has its own.
pub data Line { home: Home, loops: List<Size> = [], at: Size = 0 }

// The first line in this loop's body.
pub fn Line.inside(self) -> Line { Line { home: @home, loops: @loops + [@at] } }

pub fn Home.blocks(self, program: Program) -> [Block] {
  match self {
    :script(dancer) => program.script(dancer)
    :routine(routine) => program.routines[routine]
  }
}

// What the line says. It's none if the program has no such line.
pub fn Line.block(self, program: Program) -> Block? {
  if @home is :routine(routine) and routine >= program.routines.size { return none }
  block_in(@home.blocks(program), @loops, @at)
}

pub fn block_in(blocks: [Block], loops: [Size], at: Size) -> Block? {
  decreases loops.size

  if loops.is_empty() { return blocks.get(at) }
  some(:repeat(_, body)) = blocks.get(loops[0]) else return none
  block_in(body, loops[1..], at)
}

// A stretch for each time that the line is done, in every round and call, on every track.
pub fn Line.places(self, program: Program) -> List<Stretch> {
  claim every place: Stretch { result.has(place) == @stands_for(program, place) }

  match @home {
    :script(dancer) =>
      places_in(program, program.script(dancer), @loops, @at, Stretch.gap(dancer, 0))
    :routine(routine) => Dancer.all.flat_map(dancer => @places_in_calls(program, routine, dancer))
  }
}

fn Line.places_in_calls(self, program: Program, routine: Size, dancer: Dancer) -> List<Stretch> {
  require @home == :routine(routine) and routine < program.routines.size
  claim every place: Stretch {
    result.has(place) == (place.dancer == dancer and @stands_for(program, place))
  }

  body = program.routines[routine]
  spans = spans_of(program, dancer)
  var places = List<Stretch>()
  for done, span in spans {
    invariant every place: Stretch {
      places.has(place)
        == (place.dancer == dancer and any call in spans[..done] {
          call.cause == :call(routine)
            and is_place(program, body, @loops, @at, call.stretch.from, place)
        })
    }

    if span.cause == :call(routine) {
      places.append(places_in(program, body, @loops, @at, span.stretch))
    }
  }

  places
}

fn places_in(
  program: Program,
  blocks: [Block],
  loops: [Size],
  at: Size,
  start: Stretch,
) -> List<Stretch> {
  claim every place: Stretch {
    result.has(place)
      == (place.dancer == start.dancer and is_place(program, blocks, loops, at, start.from, place))
  }

  if loops.is_empty() { return [stretch_of_line(program, blocks, at, start)] }
  :repeat(times, body) = blocks[loops[0]] else panic("the line isn't in a loop")
  from = stretch_of_line(program, blocks, loops[0], start).from
  each_time = beats_of(body, program.phrases)
  var places = List<Stretch>()
  for done in 0..times {
    invariant every place: Stretch {
      places.has(place)
        == (place.dancer == start.dancer and any earlier in 0..done {
          is_place(program, body, loops[1..], at, from + earlier * each_time, place)
        })
    }

    round = Stretch.gap(start.dancer, from + done * each_time)
    places.append(places_in(program, body, loops[1..], at, round))
  }

  places
}

// The line is done over just these beats, in its dancer's script or in some call to its routine.
spec fn Line.stands_for(self, program: Program, place: Stretch) -> Bool {
  match @home {
    :script(dancer) =>
      place.dancer == dancer and is_place(program, program.script(dancer), @loops, @at, 0, place)
    :routine(routine) => routine < program.routines.size
      and any span in spans_of(program, place.dancer) {
        span.cause == :call(routine)
          and is_place(program, program.routines[routine], @loops, @at, span.stretch.from, place)
      }
  }
}

// If the blocks begin at beat `from`, these are the line's beats in some round of each of its
// loops.
spec fn is_place(
  program: Program,
  blocks: [Block],
  loops: [Size],
  at: Size,
  from: Int,
  place: Stretch,
) -> Bool {
  decreases loops.size

  line = loops.first() else at
  if line >= blocks.size { return false }
  start = from + unfold(blocks[..line], program.phrases).size
  if loops.is_empty() {
    return place.from == start
      and place.to == start + unfold_block(blocks[line], program.phrases).size
  }

  blocks[line] is :repeat(times, body) and any done in 0..times {
    is_place(
      program,
      body,
      loops[1..],
      at,
      start + done * unfold(body, program.phrases).size,
      place,
    )
  }
}

// No tile is marked for a line unless it's in a stretch of just that line's moves.
pub proof fn places_hold_the_lines_moves(
  program: Program,
  dance: Dance,
  line: Line,
  block: Block,
  place: Stretch,
) {
  require program.unfolds_to(dance)
    and line.block(program) == block
    and line.stands_for(program, place)
  claim place.to <= dance.track(place.dancer).size
    and dance.moves_in(place) == unfold_block(block, program.phrases)

  track = dance.track(place.dancer)
  match line.home {
    :script(dancer) =>
      place_is_true(program, track, program.script(dancer), line.loops, line.at, 0, block, place)
    :routine(routine) => {
      body = program.routines[routine]
      routine_means_phrase(program, routine)
      prove every span in spans_of(program, place.dancer) {
        if span.cause == :call(routine)
            and is_place(program, body, line.loops, line.at, span.stretch.from, place) {
          holds(track, place, unfold_block(block, program.phrases))
        }
      } by {
        bands_match_the_tiles(program, dance, place.dancer, span)
        place_is_true(program, track, body, line.loops, line.at, span.stretch.from, block, place)
      }
    }
  }
}

spec fn holds(track: [Move], place: Stretch, moves: [Move]) -> Bool {
  place.size() == moves.size and has_at(track, place.from, moves)
}

proof fn place_is_true(
  program: Program,
  track: [Move],
  blocks: [Block],
  loops: [Size],
  at: Size,
  from: Int,
  block: Block,
  place: Stretch,
) {
  require is_place(program, blocks, loops, at, from, place) and block_in(blocks, loops, at) == block
  require has_at(track, from, unfold(blocks, program.phrases))
  decreases loops.size
  claim holds(track, place, unfold_block(block, program.phrases))

  line = loops.first() else at
  line_is_there(track, from, blocks, program.phrases, line)
  if not loops.is_empty() and blocks[line] is :repeat(times, body) {
    start = from + unfold(blocks[..line], program.phrases).size
    moves = unfold(body, program.phrases)
    prove every done in 0..times {
      if is_place(program, body, loops[1..], at, start + done * moves.size, place) {
        holds(track, place, unfold_block(block, program.phrases))
      }
    } by {
      round_is_there(track, start, moves, times, done)
      place_is_true(program, track, body, loops[1..], at, start + done * moves.size, block, place)
    }
  }
}
