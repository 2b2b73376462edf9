// Writes one list of moves in as few lines as it can, with loops and with calls to given phrases.
import ./blocks { Block, calls_exist, count_lines, lines, loops_pay, repeated, unfold }
import ./moves { Move }

// What to write first for the moves that start at some beat.
type Piece = move | call(routine: Size) | repeat(period: Size, times: Size)

// The best piece for a beat, and the lines that it takes to get from there to the end.
data Choice { piece: Piece, lines: Int }

pub fn write(moves: [Move], phrases: [List<Move>]) -> List<Block> {
  claim unfold(result, phrases) == moves
  claim result.all(block => loops_pay(block) and calls_exist(block, phrases.size))
  claim lines(result) <= moves.size

  choices = plan(moves, phrases)
  var blocks = List<Block>(), at = 0
  while at < moves.size {
    // What has been written so far unfolds to the moves that have been covered.
    invariant 0 <= at <= moves.size and unfold(blocks, phrases) == moves[..at]

    (block, beats) = write_piece(choices[at].piece, moves[at..], phrases)
    blocks.push(block)
    at += beats
  }

  blocks
}

// The lines that `write` would take. It's quicker, since it builds nothing.
pub fn lines_needed(moves: [Move], phrases: [List<Move>]) -> Int { plan(moves, phrases)[0].lines }

// Returns the block for the start of `moves`, and the beats that it covers.
fn write_piece(piece: Piece, moves: [Move], phrases: [List<Move>]) -> (Block, Size) {
  proved require moves.size > 0 and fits(piece, moves, phrases)
  claim 0 < result.1 <= moves.size and unfold([result.0], phrases) == moves[..result.1]
  claim loops_pay(result.0) and calls_exist(result.0, phrases.size)
  claim lines([result.0]) <= result.1

  match piece {
    :call(routine) => return (:call(routine), phrases[routine].size)
    :repeat(period, times) => {
      body = write(moves[..period], phrases)
      if loop_pays(times, count_lines(body)) { return (:repeat(times, body), period * times) }
    }
    :move => {}
  }

  (:move(moves[0]), 1)
}

fn loop_pays(times: Int, body_lines: Int) -> Bool { 1 + body_lines < times * body_lines }

spec fn fits(piece: Piece, moves: [Move], phrases: [List<Move>]) -> Bool {
  match piece {
    :move => true
    :call(routine) =>
      routine < phrases.size and phrases[routine].size > 0 and moves.starts_with(phrases[routine])
    :repeat(period, times) => 0 < period
      and 2 <= times
      and period * times <= moves.size
      and moves[..period * times] == repeated(moves[..period], times)
  }
}

// Makes a choice for each beat, and one for the end. It goes backward, so that each choice knows
// what the rest will cost.
fn plan(moves: [Move], phrases: [List<Move>]) -> List<Choice> {
  claim result.size == moves.size + 1
  claim every at in 0..moves.size { fits(result[at].piece, moves[at..], phrases) }

  var choices = List.filled(moves.size + 1, Choice { piece: :move, lines: 0 })
  for at in reverse 0..moves.size { choices[at] = choose(moves[at..], phrases, choices[at..]) }

  choices
}

// `later[n]` is the choice for what's left after n of these moves.
fn choose(moves: [Move], phrases: [List<Move>], later: [Choice]) -> Choice {
  claim fits(result.piece, moves, phrases)

  var best = Choice { piece: :move, lines: 1 + later[1].lines }
  for routine, phrase in phrases {
    if phrase.size > 0 and moves.starts_with(phrase) and 1 + later[phrase.size].lines < best.lines {
      best = Choice { piece: :call(routine), lines: 1 + later[phrase.size].lines }
    }
  }

  var looped = 0
  for period in 1..=moves.size / 2 {
    if moves[period] != moves[0] { continue }

    // A body that only repeats a shorter one has been covered by that one's loop, unless it can be
    // written as one call.
    is_covered = 2 * period <= looped
    if is_covered and not phrases.any(phrase => phrase == moves[..period]) { continue }
    most = copies_at_start(moves, period)
    if most < 2 { continue }
    looped = max(looped, period * most)

    // A covered body has only got this far by being one call.
    body_lines = if is_covered { 1 } else { lines_needed(moves[..period], phrases) }
    for times in 2..=most {
      // A loop wins a tie with a move or a shorter loop, so that it starts early and runs long.
      total = 1 + body_lines + later[period * times].lines
      if loop_pays(times, body_lines) and total <= best.lines {
        best = Choice { piece: :repeat(period, times), lines: total }
      }
    }
  }

  best
}

// How many times in a row the first `period` moves are done.
fn copies_at_start(moves: [Move], period: Size) -> Size {
  require 0 < period <= moves.size
  claim period * result <= moves.size
  claim every times in 1..=result { moves[..period * times] == repeated(moves[..period], times) }

  var copies = 1
  while moves[period * copies..].starts_with(moves[..period]) { copies += 1 }

  copies
}
