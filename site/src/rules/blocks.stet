// The blocks that a program is made of, what they unfold to and how many lines they take.
import ./moves { Move }

// A call names a routine by its position in the program's list.
pub type Block = move(Move) | repeat(times: Size, body: List<Block>) | call(routine: Size)

// The moves that some blocks stand for, where `phrases[i]` has the moves of routine i.
pub spec fn unfold(blocks: [Block], phrases: [List<Move>]) -> [Move] {
  blocks.flat_map(block => unfold_block(block, phrases))
}

pub spec fn unfold_block(block: Block, phrases: [List<Move>]) -> [Move] {
  match block {
    :move(move) => [move]
    :repeat(times, body) => repeated(unfold(body, phrases), times)
    :call(routine) => if routine < phrases.size { phrases[routine] } else { [] }
  }
}

pub spec fn repeated(moves: [Move], times: Int) -> [Move] {
  claim result.size == max(times, 0) * moves.size

  if times <= 0 { [] } else { repeated(moves, times - 1) + moves }
}

pub fn moves_of(blocks: [Block], phrases: [List<Move>]) -> List<Move> {
  claim result == unfold(blocks, phrases)

  var moves = List<Move>()
  for block in blocks {
    match block {
      :move(move) => moves.push(move)
      :repeat(times, body) => {
        round = moves_of(body, phrases)
        for _ in 0..times { moves.extend(round) }
      }
      :call(routine) => moves.extend(phrases[routine])
    }
  }

  moves
}

pub fn beats_of(blocks: [Block], phrases: [List<Move>]) -> Size {
  claim result == unfold(blocks, phrases).size

  var beats = 0
  for block in blocks { beats += block_beats(block, phrases) }

  beats
}

pub fn block_beats(block: Block, phrases: [List<Move>]) -> Size {
  claim result == unfold_block(block, phrases).size

  match block {
    :move(_) => 1
    :repeat(times, body) => times * beats_of(body, phrases)
    :call(routine) => phrases[routine].size
  }
}

// A program's length is its number of lines. A move, a call and the top of a loop are one each.
pub spec fn lines(blocks: [Block]) -> Int { blocks.sum(block => block_lines(block)) }

pub spec fn block_lines(block: Block) -> Int {
  claim result >= 1

  if block is :repeat(_, body) { 1 + lines(body) } else { 1 }
}

// Each loop, however deep, takes fewer lines than writing its body out that many times.
pub spec fn loops_pay(block: Block) -> Bool {
  :repeat(times, body) = block else return true
  block_lines(block) < times * lines(body) and body.all(inner => loops_pay(inner))
}

pub fn count_lines(blocks: [Block]) -> Int {
  claim result == lines(blocks)

  var count = 0
  for block in blocks {
    count += if block is :repeat(_, body) { 1 + count_lines(body) } else { 1 }
  }

  count
}

// Each call, however deep, is to one of the first `routines` routines.
pub spec fn calls_exist(block: Block, routines: Int) -> Bool {
  match block {
    :move(_) => true
    :repeat(_, body) => body.all(inner => calls_exist(inner, routines))
    :call(routine) => routine < routines
  }
}

// The lines that call a routine. One in a loop counts once, since it's written once.
pub spec fn calls(blocks: [Block], routine: Int) -> Int {
  blocks.sum(block => match block {
    :move(_) => 0
    :repeat(_, body) => calls(body, routine)
    :call(called) => if called == routine { 1 } else { 0 }
  })
}

pub fn count_calls(blocks: [Block], routine: Int) -> Int {
  claim result == calls(blocks, routine)

  var count = 0
  for block in blocks {
    if block is :repeat(_, body) { count += count_calls(body, routine) }
    if block is :call(called) and called == routine { count += 1 }
  }

  count
}
