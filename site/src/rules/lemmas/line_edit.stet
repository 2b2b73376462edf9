// The lemmas behind the claims of line_edit.stet.
part of line_edit

// An edited routine calls only earlier ones, and perhaps one whose moves haven't changed. So it
// doesn't matter that the later ones were yet to be unfolded when it was.
proof fn order_is_no_matter(
  program: Program,
  line: Line,
  change: Edit,
  routine: Size,
  body: [Block],
  phrases: [List<Move>],
) {
  require routine < program.routines.size and phrases.size == program.phrases.size
  require body == program.routines[routine]
    or has_edit(body, program.routines[routine], line.loops, line.at, change)
  require if change is :call(called) { phrases.get(called) == program.phrases.get(called) }

  spec so_far = phrases[..routine] + program.phrases[routine..]
  claim unfold(body, so_far) == unfold(body, phrases)

  if body == program.routines[routine] {
    reads_alike(body, so_far, phrases, routine)
  } else {
    edit_reads_alike(
      body,
      program.routines[routine],
      line.loops,
      line.at,
      change,
      so_far,
      phrases,
      routine,
    )
  }
}

proof fn reads_alike(blocks: [Block], one: [List<Move>], other: [List<Move>], known: Size) {
  require known <= one.size and one.size == other.size and one[..known] == other[..known]
  require blocks.all(block => calls_exist(block, known))
  claim every block in blocks { unfold_block(block, one) == unfold_block(block, other) }
  claim unfold(blocks, one) == unfold(blocks, other)

  prove every block in blocks { unfold_block(block, one) == unfold_block(block, other) } by {
    if block is :repeat(_, body) { reads_alike(body, one, other, known) }
  }
}

proof fn edit_reads_alike(
  now: [Block],
  was: [Block],
  loops: [Size],
  at: Size,
  change: Edit,
  one: [List<Move>],
  other: [List<Move>],
  known: Size,
) {
  require known <= one.size and one.size == other.size and one[..known] == other[..known]
  require was.all(block => calls_exist(block, known)) and has_edit(now, was, loops, at, change)
  require if change is :call(called) { one.get(called) == other.get(called) }
  decreases loops.size
  claim unfold(now, one) == unfold(now, other)

  line = loops.first() else at
  reads_alike(was, one, other, known)
  if was[line] is :repeat(_, body) {
    reads_alike(body, one, other, known)
    if not loops.is_empty() and now[line] is :repeat(_, new_body) {
      edit_reads_alike(new_body, body, loops[1..], at, change, one, other, known)
    }
  }

  alike_line_by_line(now, one, other)
}

proof fn alike_line_by_line(blocks: [Block], one: [List<Move>], other: [List<Move>]) {
  require every block in blocks { unfold_block(block, one) == unfold_block(block, other) }
  claim unfold(blocks, one) == unfold(blocks, other)
}
