// An edit to one line of a program, and the dance that the program then unfolds to.
import ./blocks { Block, beats_of, calls_exist, moves_of, unfold, unfold_block }
import ./dance { Dance, Stretch, max_beats }
import ./line { Line }
import ./moves { Dancer, Move }
import ./program { Program }

part lemmas/line_edit

// `add` puts a move after the line, and `call` puts a "do" there.
pub type Edit = swap(Move) | remove | again | add(Move) | call(routine: Size) | one_more | one_less

pub type Refusal = does_itself | no_room(List<Dancer>)

pub fn Edit.suits(self, block: Block) -> Bool {
  match self {
    :swap(_) => block is :move(_)
    :one_more | :one_less => block is :repeat(times, _) and times >= 2
    else => true
  }
}

// The lines that take the place of the one that's edited.
pub fn Edit.in_place_of(self, block: Block) -> List<Block> {
  require @suits(block)

  match (self, block) {
    (:swap(move), _) => [:move(move)]
    (:remove, _) => []
    (:again, _) => [block, block]
    (:add(move), _) => [block, :move(move)]
    (:call(routine), _) => [block, :call(routine)]
    (:one_more, :repeat(times, body)) => [:repeat(times + 1, body)]
    (:one_less, :repeat(2, body)) => body
    (:one_less, :repeat(times, body)) => [:repeat(times - 1, body)]
    else => never
  }
}

// A program as a child has edited it. Its loops and routines needn't pay, and a routine may call a
// later one. The page never shows it, since it writes the program afresh from the dance.
pub type Edited {
  pub readonly routines: List<List<Block>>,
  pub readonly scripts: List<List<Block>>,
  pub readonly phrases: List<List<Move>>,
  pub readonly dance: Dance,
}
  claim @scripts.size == Dancer.all.size and @phrases.size == @routines.size

  // The tracks are exactly what it unfolds to.
  claim every routine, body in @routines { unfold(body, @phrases) == @phrases[routine] }
  claim every dancer: Dancer {
    unfold(@scripts[Int(dancer)], @phrases) == @dance.track(dancer)
  }

pub fn edit_line(program: Program, line: Line, change: Edit) -> Edited {
  // That one edit is made, and every other line is as it was.
  claim if succeeds {
    is_edited(result.routines, result.scripts, program, line, change)
  }

  (routines, scripts) = with_edit(program, line, change)
  phrases = phrases_of(routines, program.phrases)

  // A new "do" lengthens the routine that it's in, and each that does that one. So the routine
  // that it calls has changed just if that would do itself.
  if change is :call(called) and phrases[called] != program.phrases[called] {
    fail Refusal.does_itself
  }

  prove every routine, body in routines { unfold(body, phrases) == phrases[routine] } by {
    order_is_no_matter(program, line, change, routine, body, phrases)
  }

  dance = dance_of(scripts, phrases)
  Edited { routines, scripts, phrases, dance }
}

// The routines and the scripts.
fn with_edit(program: Program, line: Line, change: Edit) -> (List<List<Block>>, List<List<Block>>) {
  claim is_edited(result.0, result.1, program, line, change)

  rewritten = edit_within(line.home.blocks(program), line.loops, line.at, change)
  var routines = copy program.routines, scripts = copy program.scripts
  match line.home {
    :script(dancer) => scripts[Int(dancer)] = rewritten
    :routine(routine) => routines[routine] = rewritten
  }

  (routines, scripts)
}

fn edit_within(blocks: [Block], loops: [Size], at: Size, change: Edit) -> List<Block> {
  claim has_edit(result, blocks, loops, at, change)

  if loops.is_empty() {
    return blocks[..at] + change.in_place_of(blocks[at]) + blocks[at + 1..]
  }

  :repeat(times, body) = blocks[loops[0]] else panic("the line isn't in a loop")
  var changed = blocks.list()
  changed[loops[0]] = :repeat(times, edit_within(body, loops[1..], at, change))
  changed
}

// Unfolds the routines in order. A call to one that's yet to come stands for the moves that it had.
fn phrases_of(routines: [List<Block>], had: [List<Move>]) -> List<List<Move>> {
  require routines.size == had.size
  claim result.size == had.size
  claim every routine, body in routines {
    result[routine] == unfold(body, result[..routine] + had[routine..])
  }

  var phrases = List<List<Move>>()
  for routine, body in routines { phrases.push(moves_of(body, copy phrases + had[routine..])) }

  phrases
}

fn dance_of(scripts: [List<Block>], phrases: [List<Move>]) -> Dance {
  require scripts.size == Dancer.all.size

  // This has the rule's own figure, so that a slip in `max_beats` fails the proof.
  claim fails == any script in scripts { unfold(script, phrases).size > 48 }
  claim if succeeds {
    every dancer: Dancer {
      result.track(dancer) == unfold(scripts[Int(dancer)], phrases)
    }
  }

  tracks = scripts.map(script => moves_of(script, phrases))
  full = Dancer.all.filter(dancer => tracks[Int(dancer)].size > max_beats)
  if not full.is_empty() { fail Refusal.no_room(full) }
  Dance(pip: copy tracks[0], bo: copy tracks[1], luna: copy tracks[2])
}

// If a program is just this one, apart from the order of its routines, gives each one's position
// in it.
pub fn Edited.order_in(self, program: Program) -> List<Size>? {
  order = @phrases.filter_map(phrase => Size(try program.phrases.find(phrase)))
  if order.size != @routines.size or Set.of(order).size != order.size { return none }
  is_same = program.routines.size == order.size
    and @scripts.map(script => renumbered(script, order)) == program.scripts
    and @routines.map(body => renumbered(body, order))
      == order.map(routine => program.routines[routine])
  if is_same { order } else { none }
}

fn renumbered(blocks: [Block], order: [Size]) -> List<Block> {
  blocks.map(block => match block {
    :move(move) => Block.move(move)
    :repeat(times, body) => :repeat(times, renumbered(body, order))
    :call(routine) => :call(order[routine])
  })
}

// The edited or new line, once the routines are in this order. It's none if the edit left neither.
pub fn Edit.line_after(self, line: Line, block: Block, order: [Size]) -> Line? {
  if self == :remove or (self == :one_less and block is :repeat(2, _)) { return none }
  home = if line.home is :routine(routine) { :routine(order[routine]) } else { line.home }
  Line { ..line, home, at: if @adds_a_line() { line.at + 1 } else { line.at } }
}

// The tiles of the edited or new lines, where the line was first done on a track. The edit moves
// nothing before there.
pub fn Edit.tiles_after(self, block: Block, first_place: Stretch, edited: Edited) -> Stretch {
  to = first_place.from + beats_of(@in_place_of(block), edited.phrases)
  Stretch {
    ..first_place,
    from: if @adds_a_line() { first_place.to } else { first_place.from },
    to,
  }
}

fn Edit.adds_a_line(self) -> Bool { self is :again | :add(_) | :call(_) }

// What it means for an edit to be made. Only the line's own script or routine changes.
spec fn is_edited(
  routines: [List<Block>],
  scripts: [List<Block>],
  program: Program,
  line: Line,
  change: Edit,
) -> Bool {
  routines.size == program.routines.size
    and scripts.size == program.scripts.size
    and (every routine, now in routines {
      if line.home == :routine(routine) {
        has_edit(now, program.routines[routine], line.loops, line.at, change)
      } else {
        now == program.routines[routine]
      }
    })
    and every dancer: Dancer {
      if line.home == :script(dancer) {
        has_edit(scripts[Int(dancer)], program.script(dancer), line.loops, line.at, change)
      } else {
        scripts[Int(dancer)] == program.script(dancer)
      }
    }
}

// The lines before it and after it stay, and so does each loop round it.
spec fn has_edit(now: [Block], was: [Block], loops: [Size], at: Size, change: Edit) -> Bool {
  decreases loops.size

  line = loops.first() else at
  end = line + 1 + now.size - was.size
  if line >= was.size or end < line or now[..line] != was[..line] or now[end..] != was[line + 1..] {
    return false
  }

  if loops.is_empty() { return is_outcome(now[line..end], was[line], change) }
  end == line + 1
    and (was[line], now[line]) is (:repeat(times, body), :repeat(new_times, new_body))
    and new_times == times
    and has_edit(new_body, body, loops[1..], at, change)
}

spec fn is_outcome(lines: [Block], was: Block, change: Edit) -> Bool {
  match change {
    :swap(move) => was is :move(_) and lines == [:move(move)]
    :remove => lines.is_empty()
    :again => lines == [was, was]
    :add(move) => lines == [was, :move(move)]
    :call(routine) => lines == [was, :call(routine)]
    :one_more => was is :repeat(times, body) and is_loop(lines, times + 1, body)
    :one_less => was is :repeat(times, body)
      and if times == 2 { lines == body } else { is_loop(lines, times - 1, body) }
  }
}

spec fn is_loop(lines: [Block], times: Int, body: [Block]) -> Bool {
  lines.size == 1
    and lines[0] is :repeat(its_times, its_body)
    and its_times == times
    and its_body == body
}
