import ./blocks { Block, count_lines }
import ./helpers { Recipe, brief, drawn_dance }
import ./moves { Move, spell }

// The routines come first, then "||", and then the scripts.
fn folded(pip: Str, bo: Str = "", luna: Str = "") -> Text {
  program = fold(Dance.spelled(pip, bo: bo, luna: luna))
  routines = program.routines.map(body => brief(body))
  scripts = program.scripts.filter(script => not script.is_empty()).map(script => brief(script))
  "{routines.join(" | ")} || {scripts.join(" | ")}".trim()
}

expect folded("") == "||"
expect folded("slhc", bo: "w slhc") == "s l h c || A | w A"
expect folded("slhc w slhc") == "s l h c || A w A"

test "a routine that would only break even is left out" {
  expect folded("slh", bo: "slh") == "|| s l h | s l h"
  expect folded("slh", bo: "slh", luna: "slh") == "s l h || A | A | A"
  expect folded("sl", bo: "sl", luna: "sl") == "|| s l | s l | s l"
  expect folded("sl h sl", bo: "sl", luna: "sl") == "s l || A h A | A | A"
}

test "a routine can hold loops, and be called from a loop" {
  expect folded("sssr h sssr h sssr h", bo: "w sssr h") == "3(s) r h || 3(A) | w A"
}

test "a routine can call another" {
  expect folded("slhc tw slhc b", bo: "r slhc tw slhc b", luna: "slhc")
    == "s l h c | A t w A b || B | r B | A"
}

// Runs a program as a child would, by looking up each routine's lines.
fn run(program: Program, blocks: [Block]) -> List<Move> {
  blocks.flat_map(block => match block {
    :move(move) => [move]
    :repeat(times, body) => run(program, body).repeat(times)
    :call(routine) => run(program, program.routines[routine])
  })
}

test "running the program does the moves on the timeline" (recipe: Recipe) {
  dance = recipe.dance()
  program = fold(dance)
  expect program.scripts.map(script => spell(run(program, script)))
    == dance.tracks.map(track => spell(track))
}

// Copies a routine's lines to each place that calls it.
fn written_out(blocks: [Block], routine: Size, lines: [Block]) -> List<Block> {
  blocks.flat_map(block => match block {
    :call(called) if called == routine => lines.list()
    :repeat(times, body) => [:repeat(times, written_out(body, routine, lines))]
    else => [block]
  })
}

test "writing a routine out at each call makes the program longer" (recipe: Recipe) {
  program = fold(recipe.dance())
  for routine, lines in program.routines {
    others = program.routines[..routine] + program.routines[routine + 1..]
    without = (others + program.scripts).sum(body => count_lines(written_out(body, routine, lines)))
    expect others.size + without > program.line_count()
  }
}

test "a phrase that isn't worth a routine is refused" {
  expect Program.of(Dance.spelled("slh", bo: "slh"), [[:step, :left, :hop]]) is none
}

fn check_every_routine_is_needed(dance: Dance) {
  program = fold(dance)
  for routine in 0..program.phrases.size {
    fewer = program.phrases[..routine] + program.phrases[routine + 1..]
    if Program.of(dance, fewer) is some(other) { expect other.line_count() > program.line_count() }
  }
}

test "no routine can be dropped by writing the rest another way" (recipe: Recipe) {
  check_every_routine_is_needed(recipe.dance())
}

// Few dances are tangled enough for a later routine to make an earlier one needless.
test "in many tangled dances no routine can be dropped, and the search runs to its end" {
  set_time_limit(120s)
  for seed in 0..1000 {
    dance = drawn_dance(seed)
    check_every_routine_is_needed(dance)
    expect routines.improve(dance, fold(dance).phrases, routines.shared_phrases(dance)) is none
  }
}

test "the search stops only when it has nothing left to propose" (recipe: Recipe) {
  dance = recipe.dance()
  expect routines.improve(dance, fold(dance).phrases, routines.shared_phrases(dance)) is none
}
