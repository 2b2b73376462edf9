import ./dance { Dance }
import ./fold { fold }
import ./helpers { Recipe, drawn_dance }
import ./moves { Move }

fn said_of(dance: Dance) -> List<Text> {
  program = fold(dance)
  sentences(program, List.filled_by(program.routines.size, routine => "Tune {routine}"))
}

expect said_of(Dance()) == []
expect said_of(Dance.spelled("", luna: "b")) == ["Luna: step back."]

expect said_of(Dance.spelled("srsrsrsr hhh c"))
  == ["Pip: step and turn right 4 times, hop 3 times, clap."]

test "a loop round a loop doesn't sound like two loops in a row" {
  expect said_of(Dance.spelled("sss rrrr")) == ["Pip: step 3 times, turn right 4 times."]
  expect said_of(Dance.spelled("sssr".repeat(4) + "w"))
    == ["Pip: do this round 4 times: step 3 times then turn right to end the round, wait."]
}

test "each depth of loop has its own name" {
  expect said_of(Dance.spelled("hhhchhhcthhhchhhctw".repeat(2))) == [
    "Pip: do this very big round 2 times: do this big round 2 times: do this round 2 times: "
      + "hop 3 times then clap to end the round then twirl to end the big round "
      + "then wait to end the very big round.",
  ]
}

test "a name stays on one line" {
  program = fold(Dance.spelled("hshc w hshc"))
  name = each("Jelly  legs", "Jelly\r\nlegs", "Jelly\u{2028}legs", "\u{3000}Jelly\tlegs")
  expect sentences(program, [name])
    == ["Pip: do Jelly legs, wait, do Jelly legs.", "Jelly legs: hop, step, hop, clap."]
}

// A child who has only the sentences, and does what README.md says that they mean.
data Listener { sheet: List<Text>, unheard: Text }

fn dance_to(sheet: [Text], name: Str) -> List<Move> {
  [words] = sheet.filter_map(it => it.strip_prefix("{name}: ")) else panic("not one sentence")
  var child = Listener { sheet: sheet.list(), unheard: words }
  moves = child.instructions(", ")
  expect child.unheard == "."
  moves
}

fn Listener.hears(edit self, words: Str) -> Bool {
  if not @unheard.starts_with(words) { return false }
  @unheard = "{@unheard[words.size..]}"
  true
}

fn Listener.times(edit self) -> Int? {
  for count in 2..=48 {
    if @hears(" {count} times") { return count }
  }

  none
}

fn Listener.instructions(edit self, between: Str) -> List<Move> {
  var moves = @instruction()
  while @hears(between) { moves.append(@instruction()) }

  moves
}

fn Listener.instruction(edit self) -> List<Move> {
  for round in ["round", "big round", "very big round"] {
    if not @hears("do this {round}") { continue }
    times = @times() else panic("a round has no count")
    expect @hears(": ")
    moves = @instructions(" then ")
    expect @hears(" to end the {round}")
    return moves.repeat(times)
  }

  var moves = @move_or_call()
  while @hears(" and ") { moves.append(@move_or_call()) }

  moves.repeat(@times() else 1)
}

// "Step back" is tried before "step", and "Tune 10" before "Tune 1".
fn Listener.move_or_call(edit self) -> List<Move> {
  for move in reverse Move.all {
    if @hears(move.label) { return [move] }
  }

  for routine in reverse 0..@sheet.size {
    if @hears("do Tune {routine}") { return dance_to(@sheet, "Tune {routine}") }
  }

  panic("that's no instruction")
}

fn check_by_ear(dance: Dance) {
  sheet = said_of(dance)
  dancers = Dancer.all.filter(dancer => not dance.track(dancer).is_empty())
  expect sheet.map(it => "{it.cut(':').0}")
    == dancers.map(dancer => "{dancer.label}")
      + List.filled_by(fold(dance).routines.size, routine => "Tune {routine}")
  for dancer in dancers { expect dance_to(sheet, dancer.label) == dance.track(dancer) }
}

test "a child who does what the sentences say does just the moves on the track" (recipe: Recipe) {
  check_by_ear(recipe.dance())
}

test "so they do for dances with slips and chance repeats" {
  set_time_limit(120s)
  for seed in 0..100 { check_by_ear(drawn_dance(seed)) }
}

test "so they do wherever an inner loop comes in an outer one, at every depth" {
  set_time_limit(120s)
  var track = "{each("hhh", "hchc")}"
  for move in ["s", "b", "w"] {
    track = (if each(false, true) { "{move}{track}" } else { "{track}{move}" }).repeat(2)
    check_by_ear(Dance.spelled("t{track}l"))
  }
}
