// Names for routines. One that a child gave belongs to the routine's moves. One that's picked goes
// by the move that's done most.
import unicode
import ./moves { Move, spell }

pub const longest_name = 14

// The names that children have given to routines, by the letters of their moves.
pub type GivenNames = Map<Text, Text>

table ideas_for(move: Move) -> List<Text> {
  :step  => ["Parade", "Stomp", "Strut"]
  :back  => ["Moonwalk", "Shuffle", "Rewind"]
  :left  => ["Zigzag", "Corkscrew", "Swerve"]
  :right => ["Carousel", "Swivel", "Pinwheel"]
  :hop   => ["Boing", "Popcorn", "Leapfrog"]
  :twirl => ["Whirlwind", "Tornado", "Dizzy"]
  :clap  => ["Hooray", "High Five", "Fanfare"]
  :wait  => ["Statue", "Snooze", "Freeze"]
}

// A different name for each phrase. `kept` has the name of each routine that has one already.
pub fn name_routines(phrases: [List<Move>], given_names: GivenNames, kept: [Text?]) -> List<Text> {
  require kept.size == phrases.size
  proved require are_distinct(kept)
  claim result.size == phrases.size
  claim every routine, it in kept { it is none or result[routine] == it }

  // Each name can be read, and can be told from the others.
  claim every name in result { not as_read(name).is_empty() }
  claim every later in 0..result.size {
    every earlier in 0..later { as_read(result[earlier]) != as_read(result[later]) }
  }

  reserved = phrases.map(phrase => given_name(phrase, given_names))
  var names = kept.list()
  for routine, phrase in phrases {
    invariant names.size == kept.size and are_distinct(names)
    invariant every other, it in kept { it is none or names[other] == it }

    if names[routine] is not none { continue }
    names[routine] = match reserved[routine] {
      some(name) => unused([copy name], names)
      none => unused(ideas_for(signature(phrase)), copy names + copy reserved)
    }
  }

  names.map(name => name else panic("a routine has no name"))
}

// Each name that there is can be read, and can be told from the others.
pub spec fn are_distinct(names: [Text?]) -> Bool {
  every one, it in names {
    if it is some(name) {
      not as_read(name).is_empty() and every other, that in names {
        if other != one and that is some(other_name) { as_read(other_name) != as_read(name) }
      }
    }
  }
}

// A name that draws nothing doesn't count.
pub fn given_name(phrase: [Move], given_names: GivenNames) -> Text? {
  name = try given_names.get(spell(phrase))
  if as_read(name).is_empty() { none } else { copy name }
}

// What a reader can tell of a name. A page runs spaces together, and some characters draw nothing.
pub fn as_read(name: Str) -> Text {
  var seen = ""
  for letter in name.chars {
    if not letter.is_space() and not unicode.is_default_ignorable(letter) { seen.push_char(letter) }
  }

  seen
}

expect as_read("Jelly  legs") == as_read("Jelly\u{a0}legs\u{200b}")
expect as_read("\u{3000}\u{200b}") == "" and as_read("Spin 2") != as_read("Spin 3")

// The move that's done most. Steps and waits count for half, since most routines have some.
fn signature(phrase: [Move]) -> Move {
  phrase.max_by(move => {
    weight = if move is :step | :wait { 1 } else { 2 }
    weight * phrase.count(other => other == move)
  }) else :wait
}

fn unused(ideas: [Text], taken: [Text?]) -> Text {
  claim is_free(result, taken)

  if ideas.first_where(idea => is_free(idea, taken)) is some(idea) { return idea }
  var number = 2
  while not is_free("{ideas[0]} {number}", taken) { number += 1 }

  "{ideas[0]} {number}"
}

pub fn is_free(name: Str, taken: [Text?]) -> Bool {
  not as_read(name).is_empty()
    and not taken.any(it => it is some(other) and as_read(other) == as_read(name))
}

expect name_routines([[:step, :hop], [:clap, :wait, :clap]], Map(), [none, none])
  == ["Boing", "Hooray"]

expect name_routines(List.filled(5, [:hop]), Map(), List.filled(5, none))
  == ["Boing", "Popcorn", "Leapfrog", "Boing 2", "Boing 3"]

test "a name that a child gave isn't picked for another routine" {
  var given_names = GivenNames()
  given_names["hc"] = "Boing"
  expect name_routines([[:hop, :step], [:hop, :clap]], given_names, [none, none])
    == ["Popcorn", "Boing"]
}

test "a saved name that reads like another gets a number, and one that draws nothing is replaced" {
  given_names = Map.of([("h", "a b"), ("c", "a  b"), ("t", "\u{3000}")], it => ("{it.0}", "{it.1}"))
  expect name_routines([[:hop], [:clap], [:twirl]], given_names, [none, none, none])
    == ["a b", "a  b 2", "Whirlwind"]
}
