// Guesses which changes would mend a repeat. Folding the dance again for every possible change
// would take seconds, so hints.stet only does that for the best guesses.
import ./change { Change, Fix }
import ./dance { Dance }
import ./loops { lines_needed }
import ./moves { Dancer, Move }

const guesses_of_each_kind = 8

// How many moves just before a change, and just after it, are the same as those round another
// place.
data Likeness { before: Size, after: Size }

// `phrases` are the routines that the dance has now.
pub fn likely_changes(dance: Dance, phrases: [List<Move>]) -> List<Change> {
  likenesses = near_repeats(dance)
  changes = likenesses.keys()

  // Some changes make better use of loops, or of the routines that there are.
  lines_now = dance.tracks.map(track => lines_needed(track, phrases))
  by_lines = best_by(changes, change => {
    changed = change.applied_to(dance) else return 0
    lines_now[Int(change.dancer)] - lines_needed(changed.track(change.dancer), phrases)
  })

  // Others join two short matches into a long one, which may become a new routine.
  by_likeness = best_by(changes, change => likenesses[change].strength())

  Set.of(by_lines + by_likeness).keys()
}

fn best_by(changes: [Change], score: fn(Change) -> Int) -> List<Change> {
  ranked = changes.map(change => (score(change), change)).sorted_by(((points, _)) => -points)
  ranked.first_items(guesses_of_each_kind).map(((_, change)) => change)
}

// The shorter side counts for more, since the longer one is a repeat already.
fn Likeness.strength(self) -> Int { 4 * min(@before, @after) + max(@before, @after) }

// Every change that would make its part of a track match some other part for three moves or more.
fn near_repeats(dance: Dance) -> Map<Change, Likeness> {
  var found = Map<Change, Likeness>()
  for dancer in Dancer.all {
    track = dance.track(dancer)
    for beat in 0..=track.size {
      for model in dance.tracks {
        for at in 0..model.size {
          if track.get(beat) == model[at] { continue }
          before = track[..beat].common_suffix(model[..at]).size
          for (fix, after) in fixes_toward(track[beat..], model[at..]) {
            keep_stronger(edit found, Change { dancer, beat, fix }, Likeness { before, after })
          }
        }
      }
    }
  }

  found
}

// The ways to make `moves` start as `model` does, each with how many more moves would then match.
fn fixes_toward(moves: [Move], model: [Move]) -> List<(Fix, Size)> {
  if moves.is_empty() { return [(:add(model[0]), 0)] }
  [
    (:swap(model[0]), moves[1..].common_prefix(model[1..]).size),
    (:remove, moves[1..].common_prefix(model).size),
    (:add(model[0]), moves.common_prefix(model[1..]).size),
  ]
}

fn keep_stronger(edit found: Map<Change, Likeness>, change: Change, likeness: Likeness) {
  if likeness.before + likeness.after < 2 { return }
  edit known = found.get_or_insert(change, likeness)
  if likeness.strength() > known.strength() { known = likeness }
}
