// Says a program in sentences that can be read aloud.
import unicode
import ./blocks { Block }
import ./moves { Dancer }
import ./program { Program }

// `names` has each routine's name.
pub fn sentences(program: Program, names: [Text]) -> List<Text> {
  require names.size == program.routines.size

  // Each dancer who has lines gets a sentence, in order, and then each routine does.
  spec dancers = Dancer.all.filter(dancer => not program.script(dancer).is_empty())
  claim result.size == dancers.size + names.size
  claim every at, dancer in dancers { is_about(result[at], dancer.label) }
  claim every routine, name in names {
    is_about(result[dancers.size + routine], spoken(name, "The"))
  }

  // Whatever a routine is called, its sentence never gives moves to a dancer.
  claim every routine in 0..names.size {
    every dancer: Dancer {
      not result[dancers.size + routine].starts_with("{dancer.label}: ")
    }
  }

  called = names.map(name => spoken(name, "the"))
  var said = List<Text>()
  for dancer in Dancer.all {
    script = program.script(dancer)
    if not script.is_empty() { said.push(sentence(dancer.label, script, called)) }
  }

  for routine, body in program.routines {
    said.push(sentence(spoken(names[routine], "The"), body, called))
  }

  said
}

spec fn is_about(words: Str, name: Str) -> Bool {
  words.starts_with("{name}: ") and words.ends_with(".")
}

// Any name but one plain word could be taken for a dancer, a count or more instructions.
fn spoken(name: Str, the: Str) -> Text {
  word = on_one_line(name)
  is_dancer = Dancer.all.any(dancer => word.equals_no_case_ascii(dancer.label))
  if word.bytes.all(byte => byte.is_letter()) and not is_dancer { return word }
  "{the} \"{on_one_line(without_direction_marks(name))}\" routine"
}

// These draw nothing, but one that's left open turns the rest of its sentence round.
fn without_direction_marks(name: Str) -> Text {
  unicode.split_where(name, it => it is '\u{202a}'..='\u{202e}' | '\u{2066}'..='\u{2069}').join("")
}

fn on_one_line(name: Str) -> Text { unicode.words(name).list().join(" ") }

fn sentence(name: Str, blocks: [Block], names: [Text]) -> Text {
  claim is_about(result, name)

  "{name}: {say_all(blocks, ", ", names)}."
}

fn say_all(blocks: [Block], between: Str, names: [Text]) -> Text {
  blocks.map(block => say(block, names)).join(between)
}

fn say(block: Block, names: [Text]) -> Text {
  match block {
    :move(move) => "{move.label}"
    :call(routine) => "do {names[routine]}"
    :repeat(times, body) => {
      inside = loop_depth(body)
      if inside == 0 { return "{say_all(body, " and ", names)} {times} times" }

      // "Step 3 times and turn right 4 times" could be two loops in a row, so an outer loop says
      // where it starts and ends.
      round = if inside == 1 { "round" } else { "{"very ".repeat(inside - 2)}big round" }
      "do this {round} {times} times: {say_all(body, " then ", names)} to end the {round}"
    }
  }
}

fn loop_depth(blocks: [Block]) -> Size {
  var deepest: Size = 0
  for block in blocks {
    if block is :repeat(_, body) { deepest = max(deepest, 1 + loop_depth(body)) }
  }

  deepest
}
