// Turns the timeline into a program.
import ./dance { Dance }
import ./program { Program }
import ./routines

// Starts with loops alone, and takes each proposal of routines only if the program gets shorter.
pub fn fold(dance: Dance) -> Program {
  claim result.unfolds_to(dance)
  claim result.length() <= dance.move_count()
  claim result.routines.is_empty() or result.length() < with_loops_alone(dance).length()

  plain = with_loops_alone(dance)
  var best = copy plain
  candidates = routines.shared_phrases(dance)
  while routines.improve(dance, best.phrases, candidates) is some(phrases) {
    // Each program that's taken is shorter than the last, and so shorter than the plain one.
    invariant best.length() <= plain.length()

    next = Program.of(dance, phrases) else break
    if next.line_count() >= best.line_count() { break }
    best = next
  }

  best
}

fn with_loops_alone(dance: Dance) -> Program {
  Program.of(dance, []) else panic("a program with no routines is never refused")
}
