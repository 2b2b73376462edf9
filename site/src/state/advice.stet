// The hints for the dance that's open.
import ../rules/dance { Dance }
import ../rules/hints { Hint, hints_for }
import ./studio

// Hints are kept with the dance that they're for, so that they're never shown for another.
data Search { dance: Dance, hints: List<Hint> }

var search = Search { dance: Dance(), hints: [] }
var turn = 0

pub live found: List<Hint> = if @search.dance == studio.dance { copy @search.hints } else { [] }

// The one that's on offer.
pub live hint: Hint? = @found.get(@turn % max(@found.size, 1))

pub fn next() { @turn += 1 }

// The search waits for a pause, so that it doesn't slow down a run of edits or butt in on them.
task look_for_hints {
  restart on studio.dance

  await sleep(500ms)
  @search = Search { dance: studio.dance, hints: hints_for(studio.dance) }
  @turn = 0
}
