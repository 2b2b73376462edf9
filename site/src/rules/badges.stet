// A routine's name and color. It keeps them while it's in the program, so they depend on the order
// that the routines came in, and not just on the dance.
import json { Json }
import ./moves { Move, spell }
import ./names { GivenNames, are_distinct, as_read, given_name, is_free, name_routines }

// style.css has a class for each.
const tint_count = 8

pub type Tint = Int where 0 <= it < tint_count

pub data Badge {
  // The letters of the routine's moves.
  moves: Text,
  name: Text,
  tint: Tint,

  // The child's name that `name` came from. It has a number added if another routine was given it
  // too.
  given: Text? = none,

  // A child gave the name to other moves, and it has followed an edit here. It outranks a picked
  // name, as a given one does, but no other dance knows of it.
  is_inherited: Bool = false,
}

pub Badge is Json

fn Badge.is_picked(self) -> Bool { @given is none and not @is_inherited }

// A badge for each phrase. `staying` has the badges of the program just before, and `returning`
// those of the one that Undo or Redo is bringing back. `renamed` has the moves of a routine that a
// child has just saved a name for, which may be blank, or the one that those moves had already.
pub fn badges_for(
  phrases: [List<Move>],
  given_names: GivenNames,
  staying: [Badge] = [],
  returning: [Badge] = [],
  renamed: List<Move>? = none,
) -> List<Badge> {
  claim result.size == phrases.size
  claim every routine, badge in result {
    badge.moves == spell(phrases[routine])
      and badge.given == given_name(phrases[routine], given_names)
  }

  // Each name can be read, and no two routines share one.
  claim are_distinct(result.map(badge => some(badge.name)))

  // A routine that stays keeps its color, and one that comes back has the color that it had.
  claim every routine, phrase in phrases {
    match (badge_of(phrase, staying), badge_of(phrase, returning)) {
      (some(was), _) | (none, some(was)) => result[routine].tint == was.tint

      // A newcomer shares a color only if all are in use.
      (none, none) => has_own_tint(result.map(badge => some(badge.tint)), routine)
    }
  }

  // A routine that stays keeps its name, unless a child has renamed it or given that name to
  // another.
  spec had = phrases.map(phrase => badge_of(phrase, staying)?.name)
  claim every routine, phrase in phrases {
    if are_distinct(had) and badge_of(phrase, staying) is some(was) {
      result[routine].name == was.name
        or was.given != given_name(phrase, given_names)
        or renamed == phrase and (was.given is not none or was.is_inherited)
        or was.given is none and not was.is_inherited and any other in phrases {
          given_name(other, given_names) is some(given) and as_read(given) == as_read(was.name)
        }
    }
  }

  var kept = List<Text?>()
  kept.grow_by(phrases.size, none)
  keep_names(edit kept, earlier_names(phrases, given_names, staying, renamed))
  keep_names(edit kept, earlier_names(phrases, given_names, returning, renamed))
  names = name_routines(phrases, given_names, kept)
  tints = tint_routines(phrases.map(phrase => {
    (badge_of(phrase, staying) else try badge_of(phrase, returning)).tint
  }))

  List.filled_by(phrases.size, routine => {
    (phrase, name) = (phrases[routine], names[routine])
    given = given_name(phrase, given_names)
    had_inherited = inherits(phrase, name, staying) or inherits(phrase, name, returning)
    is_inherited = given is none and had_inherited
    Badge { moves: spell(phrase), name, tint: tints[routine], given, is_inherited }
  })
}

// Moves each routine's badge along with an edit to a line. `before` has each one's moves, `edited`
// has what those became, and `after` has the routines of the program that's written next.
pub fn follow_edit(
  badges: [Badge],
  before: [List<Move>],
  edited: [List<Move>],
  after: [List<Move>],
) -> List<Badge> {
  require badges.size == before.size and edited.size == before.size
  claim result.size == badges.size
  claim every routine, badge in result {
    badge.name == badges[routine].name and badge.tint == badges[routine].tint
  }

  // A badge goes to the new moves if they're a routine, and no other routine has or had them.
  claim every routine, moves in edited {
    if after.has(moves) and not before.has(moves) and not edited[..routine].has(moves) {
      result[routine].moves == spell(moves)
    }
  }

  // A routine that the edit didn't change keeps its badge, and no other badge comes to its moves.
  claim every routine, moves in edited {
    if moves == before[routine] and not before[..routine].has(moves) {
      every other, its_moves in edited {
        if its_moves == moves { result[other] == badges[other] }
      }
    }
  }

  List.filled_by(badges.size, routine => {
    was = badges[routine]
    if not follows(routine, before, edited, after) { return was }
    is_inherited = not was.is_picked()
    Badge { moves: spell(edited[routine]), name: was.name, tint: was.tint, is_inherited }
  })
}

// A badge stays with its old moves if the new ones aren't a routine, or are another's. An edit
// makes all the routines that it changes longer, or shorter, or fuller of one move, so this never
// goes in a circle.
fn follows(routine: Size, before: [List<Move>], edited: [List<Move>], after: [List<Move>]) -> Bool {
  require routine < before.size and edited.size == before.size
  claim if result { edited[routine] != before[routine] }
  claim if not before.has(edited[routine]) {
    result == (after.has(edited[routine]) and not edited[..routine].has(edited[routine]))
  }

  claim if result and before.find(edited[routine]) is some(other) { edited[other] != before[other] }

  moves = edited[routine]
  if moves == before[routine] or not after.has(moves) or edited[..routine].has(moves) {
    return false
  }

  other = before.find(moves) else return true
  follows(other, before, edited, after)
}

fn badge_of(phrase: [Move], badges: [Badge]) -> Badge? {
  badges.first_where(badge => badge.moves == spell(phrase))
}

// Whether these badges give the routine this name, as one that has followed an edit.
fn inherits(phrase: [Move], name: Str, badges: [Badge]) -> Bool {
  badge_of(phrase, badges) is some(badge) and badge.is_inherited and badge.name == name
}

// The name that each routine had, if it may keep it.
fn earlier_names(
  phrases: [List<Move>],
  given_names: GivenNames,
  earlier: [Badge],
  renamed: List<Move>?,
) -> List<Text?> {
  reserved = phrases.map(phrase => given_name(phrase, given_names))
  phrases.map(phrase => {
    badge = try badge_of(phrase, earlier)

    // Its moves have been renamed since, in this dance or another.
    if badge.given != given_name(phrase, given_names) { return none }

    // A picked name gives way to a child's. A child's is worked out afresh when it's saved again,
    // so that it can lose its number, or be blanked though it was only inherited.
    may_keep = if badge.is_picked() { is_free(badge.name, reserved) } else { renamed != phrase }
    if may_keep { badge.name } else { none }
  })
}

// Each routine that has no name yet gets the one that it had, if that's free.
fn keep_names(edit names: List<Text?>, earlier: [Text?]) {
  require earlier.size == names.size
  proved require are_distinct(names)
  claim are_distinct(names) and names.size == earlier.size
  claim every routine, it in old names { it is none or names[routine] == it }
  claim if are_distinct(earlier) and (old names).all(it => it is none) { names == earlier }

  for routine, it in earlier {
    if names[routine] is none and it is some(name) and is_free(name, names) {
      names[routine] = name
    }
  }
}

// Each routine that has no color yet gets the first of those that are used least.
fn tint_routines(kept: [Tint?]) -> List<Tint> {
  claim result.size == kept.size
  claim every routine, it in kept {
    if it is some(tint) {
      result[routine] == tint
    } else {
      has_own_tint(result.map(tint => some(tint)), routine)
    }
  }

  var tints = kept.list()
  for routine in 0..tints.size {
    invariant every other, it in kept {
      if it is none and other < routine {
        tints[other] is not none and has_own_tint(tints, other)
      } else {
        tints[other] == it
      }
    }

    if tints[routine] is none { tints[routine] = least_used(tints) }
  }

  tints.map(tint => tint else panic("a routine has no color"))
}

spec fn has_own_tint(tints: [Tint?], routine: Int) -> Bool {
  require 0 <= routine < tints.size

  (every other, tint in tints { other == routine or tint != tints[routine] })
    or every tint: Tint { tints.has(tint) }
}

fn least_used(tints: [Tint?]) -> Tint {
  claim if tints.has(result) {
    every tint: Tint { tints.has(tint) }
  }

  var least: Tint = 0
  for tint in 1..tint_count {
    if tints.count(it => it == tint) < tints.count(it => it == least) { least = tint }
  }

  least
}
