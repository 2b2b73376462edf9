import ./dance { Dance }
import ./fold { fold }
import ./helpers { Recipe, drawn_dance }
import ./spot { Spot, locate }

test "a routine is found on the preferred track, or else on another" {
  program = fold(Dance.spelled("slhc", bo: "w slhc"))
  expect first_use(program, 0, :bo) == Stretch { dancer: :bo, from: 1, to: 5 }
  expect first_use(program, 0, :luna) == Stretch { dancer: :pip, from: 0, to: 4 }
}

test "of several uses of a routine, the first is the one that's found" {
  program = fold(Dance.spelled("", luna: "t slhc w slhc"))
  expect first_use(program, 0, :pip) == Stretch { dancer: :luna, from: 1, to: 5 }
}

// The page draws a routine only if it has a use.
test "every routine is used by somebody" (seed: u16, preferred: Dancer) {
  program = fold(drawn_dance(seed))
  for routine in 0..program.routines.size {
    expect first_use(program, routine, preferred) is not none
  }
}

// The loops and calls that a spot is in, from the outside in.
fn causes(spot: Spot) -> List<Text> {
  match spot {
    :on_move(_) => []
    :in_loop(_, done, inner) => ["round {done + 1}"] + causes(inner)
    :in_call(_, routine, inner) => ["call {routine}"] + causes(inner)
  }
}

test "the spans under a beat agree with the highlight at that beat" (
  recipe: Recipe,
  dancer: Dancer,
) {
  dance = recipe.dance()
  program = fold(dance)
  spans = spans_of(program, dancer)
  for beat in 0..dance.track(dancer).size {
    under = spans.filter(span => span.stretch.has(dancer, beat))
    expect under.map(span => span.depth) == List.filled_by(under.size, depth => depth)
    expect locate(program, dancer, beat).map(spot => causes(spot))
      == under.map(span => match span.cause {
        :round(count, _) => "round {count}"
        :call(routine) => "call {routine}"
      })
  }
}
