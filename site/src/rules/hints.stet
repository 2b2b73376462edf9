// Points out near repeats, where changing one move would make the program much shorter.
import ./change { Change }
import ./dance { Dance }
import ./fold { fold }
import ./near_repeats

const least_saving = 3
const most_hints = 3

pub data Hint { change: Change, lines_saved: Int }

// Trying a change means folding the whole dance again. So the search goes a step at a time, and the
// page can answer a child in between.
pub type Search {
  pub readonly dance: Dance,
  lines_now: Int,
  untried: List<Change>,
  found: List<Hint> = [],
}
  claim @lines_now == fold(@dance).length()

  // The claims have the rule's own figure, so that lowering `least_saving` fails their proofs.
  claim every hint in @found { is_true(hint, @dance) and hint.lines_saved >= 3 }

pub fn Search.new(dance: Dance) -> Search {
  program = fold(dance)
  untried = near_repeats.likely_changes(dance, program.phrases).reversed()
  Search { dance, lines_now: program.line_count(), untried }
}

// Tries one more change, or returns false if they've all been tried.
pub fn Search.step(edit self) -> Bool {
  change = @untried.pop() else return false
  changed = change.applied_to(@dance) else return true
  lines_saved = @lines_now - fold(changed).line_count()
  if lines_saved >= least_saving { @found.push(Hint { change, lines_saved }) }
  true
}

// The hints for different places, with the one that saves the most first.
pub fn Search.hints(self) -> List<Hint> {
  claim every hint in result { is_true(hint, @dance) and hint.lines_saved >= 3 }
  claim every hint in @found {
    result.size > 0 and result[0].lines_saved >= hint.lines_saved
  }

  best_of(@found)
}

// Making the change would shorten the program by just as many lines as the hint says.
spec fn is_true(hint: Hint, dance: Dance) -> Bool {
  hint.change.applied_to(dance) is some(changed)
    and fold(changed).length() == fold(dance).length() - hint.lines_saved
}

// One slip can often be mended in several ways. In a tie a swap is best, since the moves after it
// keep their beats. After that it's the latest, since the first copy is likely the one that's
// meant.
fn best_of(hints: [Hint]) -> List<Hint> {
  claim every hint in result { hints.has(hint) }
  claim every hint in hints {
    result.size > 0 and result[0].lines_saved >= hint.lines_saved
  }

  var kept = List<Hint>()
  for hint in hints.sorted_by(rank) {
    if kept.size < most_hints and not kept.any(other => other.change.is_beside(hint.change)) {
      kept.push(hint)
    }
  }

  kept
}

fn rank(hint: Hint) -> (Int, Bool, Int) {
  (-hint.lines_saved, hint.change.fix is not :swap(_), -hint.change.beat)
}
