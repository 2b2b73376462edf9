import random
import ./dance { Dance }
import ./fold { fold }
import ./helpers { Recipe, drawn_dance }
import ./moves { Move, spell }
import ./names { longest_name, name_routines }

fn said_of(dance: Dance) -> List<Text> {
  program = fold(dance)
  sentences(program, List.filled_by(program.routines.size, routine => "Tune {routine}"))
}

expect said_of(Dance()) == []
expect said_of(Dance.spelled("", luna: "b")) == ["Luna: step back."]

expect said_of(Dance.spelled("srsrsrsr hhh c"))
  == ["Pip: step and turn right 4 times, hop 3 times, clap."]

test "a loop round a loop doesn't sound like two loops in a row" {
  expect said_of(Dance.spelled("sss rrrr")) == ["Pip: step 3 times, turn right 4 times."]
  expect said_of(Dance.spelled("sssr".repeat(4) + "w"))
    == ["Pip: do this round 4 times: step 3 times then turn right to end the round, wait."]
}

test "each depth of loop has its own name" {
  expect said_of(Dance.spelled("hhhchhhcthhhchhhctw".repeat(2))) == [
    "Pip: do this very big round 2 times: do this big round 2 times: do this round 2 times: "
      + "hop 3 times then clap to end the round then twirl to end the big round "
      + "then wait to end the very big round.",
  ]
}

test "a name stays on one line" {
  program = fold(Dance.spelled("hshc w hshc"))
  name = each("Jelly  legs", "Jelly\r\nlegs", "Jelly\u{2028}legs", "\u{3000}Jelly\tlegs")
  expect sentences(program, [name]) == [
    `Pip: do the "Jelly legs" routine, wait, do the "Jelly legs" routine.`,
    `The "Jelly legs" routine: hop, step, hop, clap.`,
  ]
}

test "a name reads bare just if it's one word of A to Z, and not a dancer's" {
  program = fold(Dance.spelled("hshc w hshc"))
  for name in ["Jelly", "x", "HOP", "Bob", "Pippa", "the", " Zz\u{a0}"] {
    expect sentences(program, [name])[1] == "{unicode.trim(name)}: hop, step, hop, clap."
  }

  for name in ["Pip", "bO", "LUNA", "Luna\u{3000}", "Café", "R2", "a_b", "Bo\u{200b}", "רקוד"] {
    expect sentences(program, [name])[1]
      == "The \"{unicode.trim(name)}\" routine: hop, step, hop, clap."
  }
}

// A child who has only the sentences, and does what README.md says that they mean.
data Listener { sheet: List<Text>, unheard: Text }

// A bare word may be a dancer or a routine, and capitals can't be heard in a dancer's name.
type Subject = dancer(Dancer) | routine(Text)

fn subject_of(sentence: Str) -> (Subject, Text) {
  var child = Listener { sheet: [], unheard: sentence }
  subject = child.subject("The")
  expect child.hears(": ")
  (subject, child.unheard)
}

fn dance_to(sheet: [Text], subject: Subject) -> List<Move> {
  [(_, words)] =
    sheet.map(it => subject_of(it)).filter(it => it.0 == subject) else panic("not one sentence")
  var child = Listener { sheet: sheet.list(), unheard: words }
  moves = child.instructions(", ")
  expect child.unheard == "."
  moves
}

fn Listener.hears(edit self, words: Str) -> Bool {
  if not @unheard.starts_with(words) { return false }
  @unheard = "{@unheard[words.size..]}"
  true
}

// A name may have quotation marks of its own, so it's the longest that could be one. The page may
// have added a number to it.
fn Listener.subject(edit self, the: Str) -> Subject {
  if @hears("{the} \"") {
    for size in reverse 1..@unheard.size {
      name = "{@unheard.first_bytes(size)}"
      if name.char_count() <= longest_name + 3 and @hears("{name}\" routine") {
        return :routine(name)
      }
    }
  }

  word = "{unicode.split_prefix_where(@unheard, letter => letter is 'a'..='z' | 'A'..='Z').0}"
  expect word != "" and @hears(word)
  dancer = Dancer.from_name(word.lower_ascii()) else return :routine(word)
  :dancer(dancer)
}

fn Listener.times(edit self) -> Int? {
  for count in 2..=48 {
    if @hears(" {count} times") { return count }
  }

  none
}

fn Listener.instructions(edit self, between: Str) -> List<Move> {
  var moves = @instruction()
  while @hears(between) { moves.append(@instruction()) }

  moves
}

fn Listener.instruction(edit self) -> List<Move> {
  for round in ["round", "big round", "very big round"] {
    if not @hears("do this {round}") { continue }
    times = @times() else panic("a round has no count")
    expect @hears(": ")
    moves = @instructions(" then ")
    expect @hears(" to end the {round}")
    return moves.repeat(times)
  }

  var moves = @move_or_call()
  while @hears(" and ") { moves.append(@move_or_call()) }

  moves.repeat(@times() else 1)
}

// "Step back" is tried before "step".
fn Listener.move_or_call(edit self) -> List<Move> {
  for move in reverse Move.all {
    if @hears(move.label) { return [move] }
  }

  expect @hears("do ")
  called = @subject("the")
  expect called is :routine(_)
  dance_to(@sheet, called)
}

// Names are made of these, to sound like the rest of the sheet.
const name_parts: List<Text> = [
  "Pip", "bo", "LUNA", "hop", "step", "back", "do", "the", "The", "this", "round", "and", "then",
  "routine", "3", "2 times", ",", ":", ".", `"`, `" routine`, `do the "`, "רקוד",
]

fn drawn_names(program: Program, seed: Int) -> List<Text> {
  var rng = random.new(seed), given = Map<Text, Text>()
  for phrase in program.phrases {
    parts = List.filled_by(rng.below(4), _ => copy name_parts[rng.below(name_parts.size)])
    name = parts.join(["", " "][rng.below(2)])
    if name.char_count() <= longest_name { given[spell(phrase)] = name }
  }

  name_routines(program.phrases, given, List.filled(program.phrases.size, none))
}

fn check_by_ear(dance: Dance, seed: Int = 0) {
  program = fold(dance)
  names = drawn_names(program, seed)
  sheet = sentences(program, names)
  dancers = Dancer.all.filter(dancer => not dance.track(dancer).is_empty())
  expect sheet.map(it => subject_of(it).0)
    == dancers.map(dancer => Subject.dancer(dancer)) + names.map(name => Subject.routine(name))
  for dancer in dancers {
    expect dance_to(sheet, :dancer(dancer)) == dance.track(dancer)
  }
}

test "whatever the routines are called, the sentences say just the dance" {
  set_time_limit(120s)
  dance = Dance.spelled(
    "hshc".repeat(3),
    bo: "hshc w tbtl hshc tbtl",
    luna: "tbtl s tbtl tbtl tbtl c".repeat(2),
  )
  for seed in 0..500 { check_by_ear(dance, seed: seed) }
}

test "a child who does what the sentences say does just the moves on the track" (recipe: Recipe) {
  check_by_ear(recipe.dance())
}

test "the sentences say just the moves of dances with slips and chance repeats" {
  set_time_limit(120s)
  for seed in 0..100 { check_by_ear(drawn_dance(seed), seed: seed) }
}

test "the sentences say just the moves wherever an inner loop comes in an outer one, at every depth" {
  set_time_limit(120s)
  var track = "{each("hhh", "hchc")}"
  for move in ["s", "b", "w"] {
    track = (if each(false, true) { "{move}{track}" } else { "{track}{move}" }).repeat(2)
    check_by_ear(Dance.spelled("t{track}l"))
  }
}
