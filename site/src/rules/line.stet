// One line of a program, and the places on the timeline that it stands for.
import ./blocks { Block, unfold, unfold_block }
import ./dance { Stretch }
import ./moves { Dancer }
import ./program { Program }
import ./spans { spans_of, stretch_of_line }
import ./spot { beats_of }

pub type Home = script(Dancer) | routine(Size)

// `loops` has the position of each loop that it's in, from the outside in, and `at` has its own.
pub data Line { home: Home, loops: List<Size> = [], at: Size = 0 }

// The first line in this loop's body.
pub fn Line.inside(self) -> Line { Line { home: @home, loops: @loops + [@at] } }

pub fn Home.blocks(self, program: Program) -> [Block] {
  match self {
    :script(dancer) => program.script(dancer)
    :routine(routine) => program.routines[routine]
  }
}

// What the line says. It's none if the program has no such line.
pub fn Line.block(self, program: Program) -> Block? {
  if @home is :routine(routine) and routine >= program.routines.size { return none }
  block_in(@home.blocks(program), @loops, @at)
}

pub fn block_in(blocks: [Block], loops: [Size], at: Size) -> Block? {
  decreases loops.size

  if loops.is_empty() { return blocks.get(at) }
  some(:repeat(_, body)) = blocks.get(loops[0]) else return none
  block_in(body, loops[1..], at)
}

// A stretch for each time that the line is done, in every round and call, on every track.
pub fn Line.places(self, program: Program) -> List<Stretch> {
  starts_of(program, @home).flat_map(start => {
    places_in(program, @home.blocks(program), @loops, @at, start)
  })
}

// Each place where a script or a routine is begun.
fn starts_of(program: Program, home: Home) -> List<Stretch> {
  match home {
    :script(dancer) => [Stretch.gap(dancer, 0)]
    :routine(routine) => Dancer.all
      .flat_map(dancer => spans_of(program, dancer))
      .filter(span => span.cause == :call(routine))
      .map(span => span.stretch)
  }
}

fn places_in(
  program: Program,
  blocks: [Block],
  loops: [Size],
  at: Size,
  start: Stretch,
) -> List<Stretch> {
  if loops.is_empty() { return [stretch_of_line(program, blocks, at, start)] }
  :repeat(times, body) = blocks[loops[0]] else panic("the line isn't in a loop")
  from = stretch_of_line(program, blocks, loops[0], start).from
  each_time = beats_of(body, program.phrases)
  var places = List<Stretch>()
  for done in 0..times {
    round = Stretch.gap(start.dancer, from + done * each_time)
    places.append(places_in(program, body, loops[1..], at, round))
  }

  places
}
