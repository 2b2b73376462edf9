// A routine's name and color. It keeps them while it's in the program, so they depend on the order
// that the routines came in, and not just on the dance.
import json { Json }
import ./moves { Move, spell }
import ./names { are_distinct, as_read, given_name, is_free, name_routines }

// style.css has a class for each.
const tint_count = 8

pub type Tint = Int where 0 <= it < tint_count

pub data Badge {
  // The letters of the routine's moves.
  moves: Text,
  name: Text,
  tint: Tint,

  // The child's name that `name` came from. It has a number added if another routine was given it
  // too.
  given: Text? = none,

  // A child gave the name to other moves, and it has followed an edit here. It outranks a picked
  // name, as a given one does, but no other dance knows of it.
  is_inherited: Bool = false,
}

pub Badge is Json

// A badge for each phrase. `chosen` has the names that children gave. `staying` has the badges of
// the program just before, and `returning` those of the one that Undo or Redo is bringing back.
pub fn badges_for(
  phrases: [List<Move>],
  chosen: Map<Text, Text>,
  staying: [Badge] = [],
  returning: [Badge] = [],
) -> List<Badge> {
  claim result.size == phrases.size
  claim every routine, badge in result {
    badge.moves == spell(phrases[routine]) and badge.given == given_name(phrases[routine], chosen)
  }

  // Each name can be read, and no two routines share one.
  claim are_distinct(result.map(badge => some(badge.name)))

  // A routine that stays keeps its color, and one that comes back has the color that it had.
  claim every routine, phrase in phrases {
    match (badge_of(phrase, staying), badge_of(phrase, returning)) {
      (some(was), _) | (none, some(was)) => result[routine].tint == was.tint

      // A newcomer shares a color only if all are in use.
      (none, none) => has_own_tint(result.map(badge => some(badge.tint)), routine)
    }
  }

  // A routine that stays keeps its name, unless a child has renamed it or given that name to
  // another.
  spec had = phrases.map(phrase => badge_of(phrase, staying)?.name)
  claim every routine, phrase in phrases {
    if are_distinct(had) and badge_of(phrase, staying) is some(was) {
      result[routine].name == was.name
        or was.given != given_name(phrase, chosen)
        or was.given is none and not was.is_inherited and any other in phrases {
          given_name(other, chosen) is some(given) and as_read(given) == as_read(was.name)
        }
    }
  }

  var kept = List<Text?>()
  kept.grow_by(phrases.size, none)
  keep_names(edit kept, phrases.map(phrase => earlier_name(phrase, phrases, chosen, staying)))
  keep_names(edit kept, phrases.map(phrase => earlier_name(phrase, phrases, chosen, returning)))
  names = name_routines(phrases, chosen, kept)
  tints = tint_routines(phrases.map(phrase => {
    (badge_of(phrase, staying) else try badge_of(phrase, returning)).tint
  }))

  List.filled_by(phrases.size, routine => Badge {
    moves: spell(phrases[routine]),
    name: names[routine],
    tint: tints[routine],
    given: given_name(phrases[routine], chosen),
    is_inherited: given_name(phrases[routine], chosen) is none
      and [badge_of(phrases[routine], staying), badge_of(phrases[routine], returning)].any(
        it => it is some(was) and was.is_inherited and was.name == names[routine]
      ),
  })
}

// Moves each routine's badge along with an edit to a line. `before` has each one's moves, `edited`
// has what those became, and `after` has the routines of the program that's written next.
pub fn follow_edit(
  badges: [Badge],
  before: [List<Move>],
  edited: [List<Move>],
  after: [List<Move>],
) -> List<Badge> {
  require badges.size == before.size and edited.size == before.size
  claim result.size == badges.size
  claim every routine, badge in result {
    badge.name == badges[routine].name and badge.tint == badges[routine].tint
  }

  // A badge goes to the new moves if they're a routine, and no other routine has or had them.
  claim every routine, moves in edited {
    if after.has(moves) and not before.has(moves) and not edited[..routine].has(moves) {
      result[routine].moves == spell(moves)
    }
  }

  // A routine that the edit didn't change keeps its badge, and no other badge comes to its moves.
  claim every routine, moves in edited {
    if moves == before[routine] and not before[..routine].has(moves) {
      every other, its_moves in edited {
        if its_moves == moves { result[other] == badges[other] }
      }
    }
  }

  List.filled_by(badges.size, routine => {
    was = badges[routine]
    if not follows(routine, before, edited, after) { return was }
    is_inherited = was.is_inherited or was.given is not none
    Badge { moves: spell(edited[routine]), name: was.name, tint: was.tint, is_inherited }
  })
}

// A badge stays with its old moves if the new ones aren't a routine, or are another's. An edit
// makes all the routines that it changes longer, or shorter, or fuller of one move, so this never
// goes in a circle.
fn follows(routine: Size, before: [List<Move>], edited: [List<Move>], after: [List<Move>]) -> Bool {
  require routine < before.size and edited.size == before.size
  claim if result { edited[routine] != before[routine] }
  claim if not before.has(edited[routine]) {
    result == (after.has(edited[routine]) and not edited[..routine].has(edited[routine]))
  }

  claim if result and before.find(edited[routine]) is some(other) { edited[other] != before[other] }

  moves = edited[routine]
  if moves == before[routine] or not after.has(moves) or edited[..routine].has(moves) {
    return false
  }

  other = before.find(moves) else return true
  follows(other, before, edited, after)
}

fn badge_of(phrase: [Move], badges: [Badge]) -> Badge? {
  badges.first_where(badge => badge.moves == spell(phrase))
}

// The name that a routine had, unless it has been renamed since, or that was a picked name which a
// child has given to another routine in this program.
fn earlier_name(
  phrase: [Move],
  phrases: [List<Move>],
  chosen: Map<Text, Text>,
  earlier: [Badge],
) -> Text? {
  badge = try badge_of(phrase, earlier)
  if badge.given != given_name(phrase, chosen) { return none }
  reserved = phrases.map(other => given_name(other, chosen))
  is_picked = badge.given is none and not badge.is_inherited
  if is_picked and not is_free(badge.name, reserved) { return none }
  badge.name
}

// Each routine that has no name yet gets the one that it had, if that's free.
fn keep_names(edit names: List<Text?>, earlier: [Text?]) {
  require earlier.size == names.size
  proved require are_distinct(names)
  claim are_distinct(names) and names.size == earlier.size
  claim every routine, it in old names { it is none or names[routine] == it }
  claim if are_distinct(earlier) and (old names).all(it => it is none) { names == earlier }

  for routine, it in earlier {
    if names[routine] is none and it is some(name) and is_free(name, names) {
      names[routine] = name
    }
  }
}

// Each routine that has no color yet gets the first of those that are used least.
fn tint_routines(kept: [Tint?]) -> List<Tint> {
  claim result.size == kept.size
  claim every routine, it in kept {
    if it is some(tint) {
      result[routine] == tint
    } else {
      has_own_tint(result.map(tint => some(tint)), routine)
    }
  }

  var tints = kept.list()
  for routine in 0..tints.size {
    invariant every other, it in kept {
      if it is none and other < routine {
        tints[other] is not none and has_own_tint(tints, other)
      } else {
        tints[other] == it
      }
    }

    if tints[routine] is none { tints[routine] = least_used(tints) }
  }

  tints.map(tint => tint else panic("a routine has no color"))
}

spec fn has_own_tint(tints: [Tint?], routine: Int) -> Bool {
  require 0 <= routine < tints.size

  (every other, tint in tints { other == routine or tint != tints[routine] })
    or every tint: Tint { tints.has(tint) }
}

fn least_used(tints: [Tint?]) -> Tint {
  claim if tints.has(result) {
    every tint: Tint { tints.has(tint) }
  }

  var least: Tint = 0
  for tint in 1..tint_count {
    if tints.count(it => it == tint) < tints.count(it => it == least) { least = tint }
  }

  least
}
