// The names and colors of the open dance's routines.
import ../rules/badges { Badge, Tint, badges_for }
import ../rules/history { Carryover }
import ../rules/moves { Move }
import ../rules/names { as_read }
import ../rules/shelf { Snapshot }
import ./saving
import ./studio

live given_names = saving.shelf.given_names
live saved_badges = saving.shelf.badges_of(studio.title)
pub live badges = badges_for(studio.program.phrases, @given_names, staying: @saved_badges)
pub live names: List<Text> = @badges.map(badge => copy badge.name)

pub fn name_of(routine: Size) -> Text { @badges[routine].name }

pub fn tint_of(routine: Size) -> Tint { @badges[routine].tint }

pub fn name_of_phrase(phrase: [Move]) -> Text? {
  name_of(try studio.program.phrases.find_where(other => other == phrase))
}

pub fn is_name_taken(name: Str, phrase: [Move]) -> Bool {
  any routine, other in studio.program.phrases {
    other != phrase and as_read(name_of(routine)) == as_read(name)
  }
}

// The badges for the program that a step has just led to.
pub fn badges_after(step: Carryover) -> List<Badge> {
  badges_for(studio.program.phrases, @given_names, staying: step.staying, returning: step.returning)
}

pub fn rename(phrase: [Move], name: Str) {
  save_badges()
  saving.name_routine(phrase, name)
  keep(
    badges_for(studio.program.phrases, @given_names, staying: @saved_badges, renamed: phrase.list())
  )
}

// Badges that aren't saved are worked out afresh whenever a name is given, in any dance or tab, so
// they could change. A page doesn't save as it loads, since what a crash took may yet come back.
pub fn save_badges() { keep(copy @badges) }

// More of another tab's changes may be on their way, and a save made before then would undo them.
pub action save_badges_soon() {
  restart if running

  await sleep(500ms)
  save_badges()
}

fn keep(worn: [Badge]) {
  if worn == @saved_badges { return }
  saving.keep_badges(copy studio.title, Snapshot { dance: studio.dance, badges: worn.list() })
}
