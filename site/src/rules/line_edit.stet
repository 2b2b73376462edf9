// An edit to one line of a program, and the dance that the program then unfolds to.
import ./blocks { Block, moves_of }
import ./dance { Dance, Stretch, max_beats }
import ./line { Line }
import ./moves { Dancer, Move }
import ./program { Program }
import ./spot { beats_of }

// `add` puts a move after the line, and `call` puts a "do" there.
pub type Edit = swap(Move) | remove | again | add(Move) | call(routine: Size) | one_more | one_less

pub type Refusal = does_itself | no_room(List<Dancer>)

pub fn Edit.suits(self, block: Block) -> Bool {
  match self {
    :swap(_) => block is :move(_)
    :one_more | :one_less => block is :repeat(times, _) and times >= 2
    else => true
  }
}

// The lines that take the place of the one that's edited.
pub fn Edit.in_place_of(self, block: Block) -> List<Block> {
  require @suits(block)

  match (self, block) {
    (:swap(move), _) => [:move(move)]
    (:remove, _) => []
    (:again, _) => [block, block]
    (:add(move), _) => [block, :move(move)]
    (:call(routine), _) => [block, :call(routine)]
    (:one_more, :repeat(times, body)) => [:repeat(times + 1, body)]
    (:one_less, :repeat(2, body)) => body
    (:one_less, :repeat(times, body)) => [:repeat(times - 1, body)]
    else => never
  }
}

// A program as a child has edited it. Its loops and routines needn't pay, and a routine may call a
// later one. The page never shows it, since it writes the program afresh from the dance.
pub type Edited {
  pub readonly routines: List<List<Block>>,
  pub readonly scripts: List<List<Block>>,
  pub readonly phrases: List<List<Move>>,
  pub readonly dance: Dance,
}

pub fn edit_line(program: Program, line: Line, change: Edit) -> Edited {
  lines = change.in_place_of(line.block(program) else panic("the program has no such line"))
  rewritten = with_lines(line.home.blocks(program), line.loops, line.at, lines)
  var routines = copy program.routines, scripts = copy program.scripts
  match line.home {
    :script(dancer) => scripts[Int(dancer)] = rewritten
    :routine(routine) => routines[routine] = rewritten
  }

  // A new "do" lengthens the routine that it's in, and each that does that one. So the routine
  // that it calls has changed just if that would do itself.
  phrases = phrases_of(routines, program.phrases)
  if change is :call(called) and phrases[called] != program.phrases[called] {
    fail Refusal.does_itself
  }

  tracks = scripts.map(script => moves_of(script, phrases))
  full = Dancer.all.filter(dancer => tracks[Int(dancer)].size > max_beats)
  if not full.is_empty() { fail Refusal.no_room(full) }
  Edited {
    routines,
    scripts,
    phrases,
    dance: Dance(pip: copy tracks[0], bo: copy tracks[1], luna: copy tracks[2]),
  }
}

// Puts some lines in place of the one at `at`, inside these loops.
fn with_lines(blocks: [Block], loops: [Size], at: Size, lines: [Block]) -> List<Block> {
  if loops.is_empty() { return blocks[..at] + lines + blocks[at + 1..] }
  :repeat(times, body) = blocks[loops[0]] else panic("the line isn't in a loop")
  var changed = blocks.list()
  changed[loops[0]] = :repeat(times, with_lines(body, loops[1..], at, lines))
  changed
}

// Unfolds the routines in order. A call to one that's yet to come stands for the moves that it had.
fn phrases_of(routines: [List<Block>], had: [List<Move>]) -> List<List<Move>> {
  var phrases = had.list()
  for routine, body in routines { phrases[routine] = moves_of(body, phrases) }

  phrases
}

// If a program is just this one, apart from the order of its routines, gives each one's place in
// it.
pub fn Edited.order_in(self, program: Program) -> List<Size>? {
  order = @phrases.filter_map(phrase => Size(try program.phrases.find(phrase)))
  if order.size != @routines.size or Set.of(order).size != order.size { return none }
  is_same = program.routines.size == order.size
    and @scripts.map(script => renumbered(script, order)) == program.scripts
    and @routines.map(body => renumbered(body, order))
      == order.map(routine => program.routines[routine])
  if is_same { order } else { none }
}

fn renumbered(blocks: [Block], order: [Size]) -> List<Block> {
  blocks.map(block => match block {
    :move(move) => Block.move(move)
    :repeat(times, body) => :repeat(times, renumbered(body, order))
    :call(routine) => :call(order[routine])
  })
}

// The edited or new line, once the routines are in this order. It's none if the edit left neither.
pub fn Edit.line_after(self, line: Line, block: Block, order: [Size]) -> Line? {
  if self == :remove or (self == :one_less and block is :repeat(2, _)) { return none }
  home = if line.home is :routine(routine) { :routine(order[routine]) } else { line.home }
  Line { ..line, home, at: if @adds_a_line() { line.at + 1 } else { line.at } }
}

// The tiles of the edited or new lines, where the line was first done on a track. The edit moves
// nothing before there.
pub fn Edit.tiles_after(self, block: Block, first_place: Stretch, edited: Edited) -> Stretch {
  to = first_place.from + beats_of(@in_place_of(block), edited.phrases)
  Stretch {
    ..first_place,
    from: if @adds_a_line() { first_place.to } else { first_place.from },
    to,
  }
}

fn Edit.adds_a_line(self) -> Bool { self is :again | :add(_) | :call(_) }
