// A whole program: its routines, and a script for each dancer.
import ./blocks { Block, calls, calls_exist, count_calls, count_lines, lines, loops_pay, unfold }
import ./dance { Dance }
import ./loops { write }
import ./moves { Dancer, Move }

pub type Program {
  pub readonly routines: List<List<Block>>,
  pub readonly scripts: List<List<Block>>,

  // What each routine unfolds to.
  pub readonly phrases: List<List<Move>>,
}
  claim @scripts.size == Dancer.all.size and @phrases.size == @routines.size

  // A routine only calls those before it, so none is defined in a circle.
  claim every routine, body in @routines {
    unfold(body, @phrases[..routine]) == @phrases[routine] and is_well_written(body, routine)
  }

  claim every script in @scripts { is_well_written(script, @routines.size) }
  claim every routine in 0..@routines.size { routine_pays(@routines, @scripts, routine) }

spec fn is_well_written(blocks: [Block], routines: Int) -> Bool {
  blocks.all(block => loops_pay(block) and calls_exist(block, routines))
}

// A routine's name, its body and its calls take fewer lines than its body would at each call.
spec fn routine_pays(routines: [List<Block>], scripts: [List<Block>], routine: Int) -> Bool {
  opaque

  require 0 <= routine < routines.size

  uses = routines.sum(body => calls(body, routine)) + scripts.sum(body => calls(body, routine))
  1 + lines(routines[routine]) + uses < uses * lines(routines[routine])
}

pub spec fn Program.unfolds_to(self, dance: Dance) -> Bool {
  every dancer: Dancer { unfold(@script(dancer), @phrases) == dance.track(dancer) }
}

// A routine's name takes a line. A dancer's name doesn't, since a plain list of moves has it too.
pub spec fn Program.length(self) -> Int {
  @routines.sum(body => 1 + lines(body)) + @scripts.sum(script => lines(script))
}

// Writes a dance with a routine for each phrase. It's none if one of them isn't worth its lines.
pub fn Program.of(dance: Dance, phrases: [List<Move>]) -> Program? {
  claim if result is some(program) { program.unfolds_to(dance) and program.phrases == phrases }
  claim if result is some(program) and phrases.is_empty() { program.length() <= dance.move_count() }
  claim if phrases.is_empty() { result is not none }

  routines = List.filled_by(phrases.size, routine => write(phrases[routine], phrases[..routine]))
  scripts = dance.tracks.map(track => write(track, phrases))
  for routine in 0..routines.size {
    if not is_worth_naming(routines, scripts, routine) { return none }
  }

  Program { routines, scripts, phrases: phrases.list() }
}

fn is_worth_naming(routines: [List<Block>], scripts: [List<Block>], routine: Size) -> Bool {
  require routine < routines.size
  claim result == routine_pays(routines, scripts, routine)

  uses = total_calls(routines, routine) + total_calls(scripts, routine)
  body_lines = count_lines(routines[routine])
  1 + body_lines + uses < uses * body_lines
}

fn total_calls(bodies: [List<Block>], routine: Int) -> Int {
  claim result == bodies.sum(body => calls(body, routine))

  var total = 0
  for body in bodies { total += count_calls(body, routine) }

  total
}

pub fn Program.script(self, dancer: Dancer) -> [Block] { @scripts[Int(dancer)] }

pub fn Program.line_count(self) -> Int {
  claim result == @length()

  var total = 0
  for body in @routines { total += 1 + count_lines(body) }
  for script in @scripts { total += count_lines(script) }

  total
}
