// Writes one list of moves in as few lines as it can, with loops and with calls to given phrases.
import ./blocks { Block, calls_exist, count_lines, lines, loops_pay, repeated, unfold }
import ./moves { Move }

// What to write first for the moves that start at some beat.
type Piece = move | call(routine: Size) | repeat(period: Size, times: Size)

// Of two ways that take as many lines, the one with fewer loops is cheaper. Otherwise a child could
// be shown a loop that the program is just as short without.
data Cost { lines: Int, loops: Int = 0 }

Cost is Ordered

const one_line = Cost { lines: 1 }
const top_of_loop = Cost { lines: 1, loops: 1 }

fn Cost.plus(self, other: Cost) -> Cost {
  Cost { lines: @lines + other.lines, loops: @loops + other.loops }
}

// The best piece for a beat, and what it costs to get from there to the end.
data Choice { piece: Piece, cost: Cost }

// The cost of each loop's body that has been tried. A long loop has the same ones in every round.
type Bodies = Map<List<Move>, Cost>

pub fn write(moves: [Move], phrases: [List<Move>]) -> List<Block> {
  claim unfold(result, phrases) == moves
  claim result.all(block => loops_pay(block) and calls_exist(block, phrases.size))
  claim lines(result) <= moves.size

  var bodies = Bodies()
  choices = plan(moves, phrases, edit bodies)
  var blocks = List<Block>(), at = 0
  while at < moves.size {
    // What has been written so far unfolds to the moves that have been covered.
    invariant 0 <= at <= moves.size and unfold(blocks, phrases) == moves[..at]

    (block, beats) = write_piece(choices[at].piece, moves[at..], phrases)
    blocks.push(block)
    at += beats
  }

  blocks
}

// The lines that `write` would take. It's quicker, since it builds nothing.
pub fn lines_needed(moves: [Move], phrases: [List<Move>]) -> Int {
  var bodies = Bodies()
  plan(moves, phrases, edit bodies)[0].cost.lines
}

// Returns the block for the start of `moves`, and the beats that it covers.
fn write_piece(piece: Piece, moves: [Move], phrases: [List<Move>]) -> (Block, Size) {
  proved require moves.size > 0 and fits(piece, moves, phrases)
  claim 0 < result.1 <= moves.size and unfold([result.0], phrases) == moves[..result.1]
  claim loops_pay(result.0) and calls_exist(result.0, phrases.size)
  claim lines([result.0]) <= result.1

  match piece {
    :call(routine) => return (:call(routine), phrases[routine].size)
    :repeat(period, times) => {
      body = write(moves[..period], phrases)
      if loop_pays(times, count_lines(body)) { return (:repeat(times, body), period * times) }
    }
    :move => {}
  }

  (:move(moves[0]), 1)
}

fn loop_pays(times: Int, body_lines: Int) -> Bool { 1 + body_lines < times * body_lines }

spec fn fits(piece: Piece, moves: [Move], phrases: [List<Move>]) -> Bool {
  match piece {
    :move => true
    :call(routine) =>
      routine < phrases.size and phrases[routine].size > 0 and moves.starts_with(phrases[routine])
    :repeat(period, times) => 0 < period
      and 2 <= times
      and period * times <= moves.size
      and moves[..period * times] == repeated(moves[..period], times)
  }
}

// Makes a choice for each beat, and one for the end. It goes backward, so that each choice knows
// what the rest will cost.
fn plan(moves: [Move], phrases: [List<Move>], edit bodies: Bodies) -> List<Choice> {
  claim result.size == moves.size + 1
  claim every at in 0..moves.size { fits(result[at].piece, moves[at..], phrases) }

  var choices = List.filled(moves.size + 1, Choice { piece: :move, cost: Cost { lines: 0 } })
  for at in reverse 0..moves.size {
    choices[at] = choose(moves[at..], phrases, choices[at..], edit bodies)
  }

  choices
}

// `later[n]` is the choice for what's left after n of these moves.
fn choose(moves: [Move], phrases: [List<Move>], later: [Choice], edit bodies: Bodies) -> Choice {
  claim fits(result.piece, moves, phrases)

  var best = Choice { piece: :move, cost: one_line.plus(later[1].cost) }
  for routine, phrase in phrases {
    if phrase.is_empty() or not moves.starts_with(phrase) { continue }
    cost = one_line.plus(later[phrase.size].cost)
    if cost < best.cost { best = Choice { piece: :call(routine), cost } }
  }

  // The beats that the longest loop so far covers, and what its body costs.
  var looped = 0, looped_body = one_line
  for period in 1..=moves.size / 2 {
    if moves[period] != moves[0] { continue }

    // A body that only repeats that one's can be cheaper only by its calls, and not if that's one
    // line.
    is_covered = 2 * period <= looped
    if is_covered and (looped_body == one_line or phrases.is_empty()) { continue }
    most = copies_at_start(moves, period)
    if most < 2 { continue }

    body = cost_of_body(moves[..period], phrases, edit bodies)
    if period * most > looped { (looped, looped_body) = (period * most, body) }
    for times in 2..=most {
      // A loop wins a tie with a later or a shorter loop, so that it starts early and runs long.
      cost = top_of_loop.plus(body).plus(later[period * times].cost)
      if loop_pays(times, body.lines) and cost <= best.cost {
        best = Choice { piece: :repeat(period, times), cost }
      }
    }
  }

  best
}

fn cost_of_body(moves: [Move], phrases: [List<Move>], edit bodies: Bodies) -> Cost {
  if moves.size == 1 { return one_line }
  if bodies.get(moves) is some(cost) { return cost }
  cost = plan(moves, phrases, edit bodies)[0].cost
  bodies[moves.list()] = cost
  cost
}

// How many times in a row the first `period` moves are done.
fn copies_at_start(moves: [Move], period: Size) -> Size {
  require 0 < period <= moves.size
  claim period * result <= moves.size
  claim every times in 1..=result { moves[..period * times] == repeated(moves[..period], times) }

  var copies = 1
  while moves[period * copies..].starts_with(moves[..period]) { copies += 1 }

  copies
}
