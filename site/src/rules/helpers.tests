// Plain versions of the rules, for tests to compare with.
import random { Rng }
import ./dance { Dance, Stretch }
import ./line { Line }
import ./moves { Dancer, Move, spell }
import ./program { Program }
import ./blocks { Block }

// Writes blocks briefly, as in "3(s 2(h A))", where A is the first routine.
pub fn brief(blocks: [Block]) -> Text {
  blocks
    .map(block => match block {
      :move(move) => spell([move])
      :repeat(times, body) => "{times}({brief(body)})"
      :call(routine) => "{Char(u8('A' + routine))}"
    })
    .join(" ")
}

// Random moves seldom repeat, so this builds a track from a few short phrases, each done a few
// times.
pub fn patterned(phrases: [List<Move>], picks: [(u8, u8)], most: Int = 48) -> List<Move> {
  var moves = List<Move>()
  if phrases.is_empty() { return moves }
  for (which, times) in picks {
    phrase = phrases[Int(which) % min(phrases.size, 4)]
    moves.extend(phrase.first_items(5).repeat(1 + Int(times) % 4))
  }

  moves.truncate(most)
  moves
}

pub data Recipe { phrases: List<List<Move>>, picks: [List<(u8, u8)>; 3] }

// A dance whose tracks are built from the same phrases, so that they have routines to share.
pub fn Recipe.dance(self, most: Int = 48) -> Dance {
  tracks = @picks.map(picks => patterned(@phrases, picks, most: most))
  Dance(pip: tracks[0], bo: tracks[1], luna: tracks[2])
}

// The same dance for the same seed, so that a test can count how often a search succeeds. Its
// tracks share a few phrases, and have a slip or two. Odd seeds use only three moves, which makes
// many chance repeats for a search to be misled by.
pub fn drawn_dance(seed: Int, most: Int = 48) -> Dance {
  var rng = random.new(seed), phrases = List<List<Move>>(), tracks = List<List<Move>>()
  palette = Move.all.first_items(if seed % 2 == 1 { 3 } else { 8 })
  for _ in 0..rng.between(1, 4) {
    var phrase = List<Move>()
    for _ in 0..rng.between(2, 6) { phrase.push(palette[rng.below(palette.size)]) }
    phrases.push(phrase)
  }

  for _ in 0..3 {
    var track = List<Move>()
    for _ in 0..rng.below(7) {
      track.extend(phrases[rng.below(phrases.size)].repeat(rng.between(1, 3)))
    }

    track.truncate(most)
    for _ in 0..rng.below(3) { slip(edit track, palette, edit rng) }
    tracks.push(track.first_items(most).list())
  }

  Dance(pip: tracks[0], bo: tracks[1], luna: tracks[2])
}

fn slip(edit track: List<Move>, palette: [Move], edit rng: Rng) {
  if track.is_empty() { return }
  at = rng.below(track.size)
  move = palette[rng.below(palette.size)]
  match rng.below(3) {
    0 => track[at] = move
    1 => track.insert(at, move)
    else => _ = track.remove(at)
  }
}

// Does the program a move at a time, and notes each line that's done, with the beats that it took.
pub fn walk(program: Program) -> List<(Line, Stretch)> {
  var visits = List<(Line, Stretch)>()
  for dancer in Dancer.all {
    var done = Stretch.gap(dancer, 0)
    first = Line { home: :script(dancer) }
    walk_blocks(program, program.script(dancer), first, edit done, edit visits)
  }

  visits
}

fn walk_blocks(
  program: Program,
  blocks: [Block],
  first: Line,
  edit done: Stretch,
  edit visits: List<(Line, Stretch)>,
) {
  for at, block in blocks {
    (line, from) = (Line { ..first, at }, done.to)
    match block {
      :move(_) => done.to += 1
      :repeat(times, body) => for _ in 0..times {
        walk_blocks(program, body, line.inside(), edit done, edit visits)
      }
      :call(routine) => {
        top = Line { home: :routine(routine) }
        walk_blocks(program, program.routines[routine], top, edit done, edit visits)
      }
    }

    visits.push((line, Stretch { ..done, from }))
  }
}

pub fn every_line(program: Program) -> List<Line> { Set.of(walk(program).map(it => it.0)).keys() }
