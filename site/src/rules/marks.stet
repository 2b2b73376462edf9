// Follows the dancers' spots down through a program, so that each line knows who is on it.
//
// The page draws a script with `in_script`, a routine with `in_routine` and a loop's body with
// `in_body`. Each gives marks that follow a dancer through those blocks, and from such marks,
// `on_line` lights the right line and `loop_counts` gives the right count.
import ./blocks { Block, unfold, unfold_block }
import ./moves { Dancer }
import ./program { Program }
import ./spot { Spot, beat_in_routine, is_at, locate, reached_in_line, reached_within }

// A dancer's spot, counted from the list of blocks that's being drawn.
pub data Mark { dancer: Dancer, spot: Spot }

// The marks put a dancer where they'd be after `beat` of these blocks' moves. If that's not one of
// the blocks' beats, the dancer has no mark.
spec fn follows(
  marks: [Mark],
  dancer: Dancer,
  program: Program,
  blocks: [Block],
  beat: Int,
) -> Bool {
  marks.any(mark => mark.dancer == dancer) == (0 <= beat < unfold(blocks, program.phrases).size)
    and marks.all(mark => mark.dancer != dancer or is_at(program, blocks, mark.spot, beat))
}

// There's a mark in the script of each dancer who hasn't finished.
pub fn marks_at(program: Program, beat: Size) -> List<Mark> {
  claim every dancer: Dancer {
    follows(result, dancer, program, program.script(dancer), beat)
  }

  Dancer.all.filter_map(dancer => Mark { dancer, spot: try locate(program, dancer, beat) })
}

pub fn in_script(marks: [Mark], dancer: Dancer) -> List<Mark> {
  marks.filter(mark => mark.dancer == dancer)
}

pub fn in_routine(marks: [Mark], routine: Size) -> List<Mark> {
  marks.filter_map(mark => Mark { ..mark, spot: try mark.spot.within(routine) })
}

pub fn on_line(marks: [Mark], line: Size) -> List<Mark> {
  marks.filter(mark => mark.spot.line() == line)
}

// For the marks on a loop's line, where they are in its body.
pub fn in_body(marks: [Mark]) -> List<Mark> {
  marks.filter_map(mark => if mark.spot is :in_loop(_, _, inner) {
    Mark { ..mark, spot: inner }
  } else {
    none
  })
}

// For the marks on a loop's line, which time round each dancer is on, counting from 1.
pub fn loop_counts(marks: [Mark]) -> List<(Dancer, Int)> {
  marks.filter_map(mark => if mark.spot is :in_loop(_, done, _) {
    (mark.dancer, done + 1)
  } else {
    none
  })
}

// A script shows its own dancer at the playhead, and nobody else.
pub proof fn scripts_follow_the_playhead(program: Program, beat: Size, dancer: Dancer) {
  require marks_at(program, beat) returns _

  spec marks = in_script(marks_at(program, beat), dancer)
  claim follows(marks, dancer, program, program.script(dancer), beat)
  claim every mark in marks { mark.dancer == dancer }
}

// A dancer is on a line for just the beats that the line unfolds to.
pub proof fn lights_the_right_line(
  marks: [Mark],
  dancer: Dancer,
  program: Program,
  blocks: [Block],
  beat: Int,
  line: Size,
) {
  require follows(marks, dancer, program, blocks, beat) and line < blocks.size

  spec rest = beat - unfold(blocks[..line], program.phrases).size
  claim on_line(marks, line).any(mark => mark.dancer == dancer)
    == (0 <= rest < unfold_block(blocks[line], program.phrases).size)

  prove every mark in marks {
    if mark.dancer == dancer {
      (mark.spot.line() == line) == (0 <= rest < unfold_block(blocks[line], program.phrases).size)
    }
  } by {
    reached_in_line(program, blocks, mark.spot, beat, unfold(blocks, program.phrases)[beat])
  }
}

// While a dancer is in a loop, their count is one more than the rounds that they've finished, and
// they're marked in its body by how far they are into this round. Otherwise they have neither.
pub proof fn counts_the_rounds(
  marks: [Mark],
  dancer: Dancer,
  program: Program,
  blocks: [Block],
  beat: Int,
  line: Size,
  times: Size,
  body: List<Block>,
) {
  require follows(marks, dancer, program, blocks, beat)
  require blocks.get(line) == :repeat(times, body)

  spec here = on_line(marks, line)
  spec rest = beat - unfold(blocks[..line], program.phrases).size
  spec round = unfold(body, program.phrases).size
  spec is_inside = 0 <= rest < times * round
  claim loop_counts(here).any(count => count.0 == dancer) == is_inside
  claim every count in loop_counts(here) {
    if count.0 == dancer { is_inside and count.1 == rest / round + 1 }
  }

  // Nobody is ever on time "0 of 3" or "4 of 3".
  claim every count in loop_counts(here) {
    if count.0 == dancer { 1 <= count.1 <= times }
  }

  claim follows(in_body(here), dancer, program, body, if is_inside { rest % round } else { -1 })

  lights_the_right_line(marks, dancer, program, blocks, beat, line)
  prove every mark in here {
    if mark.dancer == dancer {
      is_inside
        and mark.spot is :in_loop(_, done, inner)
        and done == rest / round
        and is_at(program, body, inner, rest % round)
    }
  } by {
    if mark.spot is :in_loop(_, done, inner) {
      reached_in_line(
        program,
        body,
        inner,
        rest - done * round,
        unfold(blocks, program.phrases)[beat],
      )
    }
  }
}

// A routine shows a dancer just while they're in a call to it, as far in as they've got, and on a
// line that says the move that they're doing.
pub proof fn routines_follow_the_playhead(
  program: Program,
  beat: Size,
  dancer: Dancer,
  routine: Size,
) {
  require routine < program.routines.size and marks_at(program, beat) returns _

  spec script = program.script(dancer)
  spec into = match locate(program, dancer, beat) {
    some(spot) => beat_in_routine(program, script, spot, beat, routine)
    none => -1
  }

  spec marks = in_routine(marks_at(program, beat), routine)
  claim follows(marks, dancer, program, program.routines[routine], into)
  claim if into >= 0 {
    unfold(program.routines[routine], program.phrases).get(into)
      == unfold(script, program.phrases).get(beat)
  }

  if locate(program, dancer, beat) is some(spot) {
    move = unfold(script, program.phrases)[beat]
    reached_within(program, script, spot, beat, move, routine)
    if spot.within(routine) is some(part) {
      reached_in_line(program, program.routines[routine], part, into, move)
    }
  }
}
