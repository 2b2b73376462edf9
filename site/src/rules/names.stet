// Names for routines. One that a child gave belongs to the routine's moves. One that's picked goes
// by the move that's done most, so it passes to a shorter routine with that move, if one turns up.
import unicode
import ./moves { Move, spell }

pub const longest_name = 14

table ideas_for(move: Move) -> List<Text> {
  :step  => ["Parade", "Stomp", "Strut"]
  :back  => ["Moonwalk", "Shuffle", "Rewind"]
  :left  => ["Zigzag", "Corkscrew", "Swerve"]
  :right => ["Carousel", "Swivel", "Pinwheel"]
  :hop   => ["Boing", "Popcorn", "Leapfrog"]
  :twirl => ["Whirlwind", "Tornado", "Dizzy"]
  :clap  => ["Hooray", "High Five", "Fanfare"]
  :wait  => ["Statue", "Snooze", "Freeze"]
}

// A different name for each phrase. `chosen` has the names that children gave, by the phrase's
// letters.
pub fn name_routines(phrases: [List<Move>], chosen: Map<Text, Text>) -> List<Text> {
  claim result.size == phrases.size

  // Each name can be read, and can be told from the others.
  claim every name in result { not as_read(name).is_empty() }
  claim every later in 0..result.size {
    every earlier in 0..later { as_read(result[earlier]) != as_read(result[later]) }
  }

  reserved = phrases.filter_map(phrase => copy chosen.get(spell(phrase)))
  var names = List<Text>()
  for phrase in phrases {
    names.push(match chosen.get(spell(phrase)) {
      some(name) if not as_read(name).is_empty() => unused([name], names)
      else => unused(ideas_for(signature(phrase)), copy names + copy reserved)
    })
  }

  names
}

// What a reader can tell of a name. A page runs spaces together, and some characters draw nothing.
pub fn as_read(name: Str) -> Text {
  var seen = ""
  for letter in name.chars {
    if not letter.is_space() and not unicode.is_default_ignorable(letter) { seen.push_char(letter) }
  }

  seen
}

expect as_read("Jelly  legs") == as_read("Jelly\u{a0}legs\u{200b}")
expect as_read("\u{3000}\u{200b}") == "" and as_read("Spin 2") != as_read("Spin 3")

// The move that's done most. Steps and waits count for half, since most routines have some.
fn signature(phrase: [Move]) -> Move {
  phrase.max_by(move => {
    weight = if move is :step | :wait { 1 } else { 2 }
    weight * phrase.count(other => other == move)
  }) else :wait
}

fn unused(ideas: [Text], taken: [Text]) -> Text {
  claim is_free(result, taken)

  if ideas.first_where(idea => is_free(idea, taken)) is some(idea) { return idea }
  var number = 2
  while not is_free("{ideas[0]} {number}", taken) { number += 1 }

  "{ideas[0]} {number}"
}

fn is_free(name: Str, taken: [Text]) -> Bool {
  not as_read(name).is_empty() and taken.all(other => as_read(other) != as_read(name))
}

expect name_routines([[:step, :hop], [:clap, :wait, :clap]], Map()) == ["Boing", "Hooray"]

expect name_routines(List.filled(5, [:hop]), Map())
  == ["Boing", "Popcorn", "Leapfrog", "Boing 2", "Boing 3"]

test "a name that a child chose isn't picked for another routine" {
  var chosen = Map<Text, Text>()
  chosen["hc"] = "Boing"
  expect name_routines([[:hop, :step], [:hop, :clap]], chosen) == ["Popcorn", "Boing"]
}

test "a saved name that reads like another gets a number, and one that draws nothing is replaced" {
  chosen = Map.of([("h", "a b"), ("c", "a  b"), ("t", "\u{3000}")], it => ("{it.0}", "{it.1}"))
  expect name_routines([[:hop], [:clap], [:twirl]], chosen) == ["a b", "a  b 2", "Whirlwind"]
}
