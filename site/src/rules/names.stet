// Names for routines. A name comes from a routine's moves, so it stays put while others are edited.
import ./moves { Move }

table ideas_for(move: Move) -> List<Text> {
  :step  => ["Parade", "Stomp", "Strut"]
  :back  => ["Moonwalk", "Shuffle", "Rewind"]
  :left  => ["Zigzag", "Corkscrew", "Swerve"]
  :right => ["Carousel", "Swivel", "Pinwheel"]
  :hop   => ["Boing", "Popcorn", "Leapfrog"]
  :twirl => ["Whirlwind", "Tornado", "Dizzy"]
  :clap  => ["Hooray", "High Five", "Fanfare"]
  :wait  => ["Statue", "Snooze", "Freeze"]
}

// A different name for each phrase.
pub fn name_routines(phrases: [List<Move>]) -> List<Text> {
  claim result.size == phrases.size
  claim every later in 0..result.size { not result[..later].has(result[later]) }

  var names = List<Text>()
  for phrase in phrases { names.push(unused(ideas_for(signature(phrase)), names)) }

  names
}

// The move that's done most. Steps and waits count for half, since most routines have some.
fn signature(phrase: [Move]) -> Move {
  phrase.max_by(move => {
    weight = if move is :step | :wait { 1 } else { 2 }
    weight * phrase.count(other => other == move)
  }) else :wait
}

fn unused(ideas: [Text], taken: [Text]) -> Text {
  claim not taken.has(result)

  if ideas.first_where(idea => not taken.has(idea)) is some(idea) { return idea }
  var number = 2
  while taken.has("{ideas[0]} {number}") { number += 1 }

  "{ideas[0]} {number}"
}

expect name_routines([[:step, :hop], [:clap, :wait, :clap]]) == ["Boing", "Hooray"]

expect name_routines(List.filled(5, [:hop]))
  == ["Boing", "Popcorn", "Leapfrog", "Boing 2", "Boing 3"]
