// The hints for the dance that's open.
import ../rules/dance { Dance }
import ../rules/hints { Hint, Search }
import ./studio

var finished = Search(Dance())
var turn = 0

// A search knows which dance it was for, so its hints are never shown for another.
pub live found: List<Hint> = if @finished.dance == studio.dance { @finished.hints() } else { [] }

// The one that's on offer.
pub live hint: Hint? = @found.get(@turn % max(@found.size, 1))

pub fn next() { @turn += 1 }

// The search waits for a pause, so that it doesn't slow down a run of edits or butt in on them.
task look_for_hints {
  restart on studio.dance

  await sleep(500ms)
  var search = Search(studio.dance)
  while search.step() { await sleep(5ms) }

  @finished = search
  @turn = 0
}
