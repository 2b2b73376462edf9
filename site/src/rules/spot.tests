import ./dance { Dance }
import ./fold { fold }
import ./helpers { Recipe }

test "a spot counts each loop that it's in" {
  program = fold(Dance.spelled("w sssr sssr sssr"))
  expect locate(program, :pip, 0) == Spot.on_move(0)
  expect locate(program, :pip, 7) == Spot.in_loop(1, 1, :in_loop(0, 2, :on_move(0)))
  expect locate(program, :pip, 12) == Spot.in_loop(1, 2, :on_move(1))
  expect locate(program, :pip, 13) is none and locate(program, :bo, 0) is none
}

test "a spot goes on into the routine that's called" {
  program = fold(Dance.spelled("slhc tw slhc b", bo: "r slhc tw slhc b", luna: "slhc"))
  spot = locate(program, :bo, 9) else panic("Bo is still dancing")
  expect spot.line() == 1
  expect spot.within(1)?.line() == 3
  expect spot.within(0) == Spot.on_move(2)
  expect locate(program, :bo, 5)?.within(0) is none
}

// Runs some blocks one move at a time, and notes where each move was.
fn walk(program: Program, blocks: [Block]) -> List<Spot> {
  var spots = List<Spot>()
  for line, block in blocks {
    match block {
      :move(_) => spots.push(:on_move(line))
      :repeat(times, body) => for done in 0..times {
        for inner in walk(program, body) { spots.push(:in_loop(line, done, inner)) }
      }
      :call(routine) => for inner in walk(program, program.routines[routine]) {
        spots.push(:in_call(line, routine, inner))
      }
    }
  }

  spots
}

test "jumping to a beat agrees with running up to it" (recipe: Recipe, dancer: Dancer) {
  program = fold(recipe.dance())
  spots = walk(program, program.script(dancer))
  for beat in 0..=spots.size { expect locate(program, dancer, beat) == spots.get(beat) }
}
