// The dance that's open, and the versions of it that Undo and Redo go between.
import extra/undo
import ./badges { Badge }
import ./dance { Stretch }
import ./draft { Draft }
import ./shelf { Shelf, Snapshot, Title, original }

// An edit to a line took a routine's badge from one set of moves to another.
data Handover { from: Text, to: Text }

type Step = opening | change(List<Handover>) | start_over

// Names can change between steps. So each step is given the badges that are `shown`, and the
// version that it leaves keeps those.
data Version { draft: Draft, made_by: Step, badges: List<Badge> = [] }

pub type History { pub readonly title: Title, now: Version, others: undo.History<Version> }
  // The latest step is never forgotten.
  claim @others.max_steps > 0

// The badges that a step's routines can keep, as `badges_for` takes them.
pub data Carryover { staying: List<Badge> = [], returning: List<Badge> = [] }

// Start over takes a whole dance in one tap, so that step outlasts the rest of the history.
pub fn History.open(shelf: Shelf, title: Title) -> History {
  claim result.title == title and result.draft().dance == shelf.dance(title)
  claim result.just_taken() == shelf.set_aside_from(title)

  var others = undo.History<Version>.new(max_steps: 200), made_by = Step.opening
  if shelf.set_aside_from(title) is some(taken) {
    others.record(Version { draft: Draft(taken.dance), made_by, badges: taken.badges })
    made_by = :start_over
  }

  History { title, now: Version { draft: Draft(shelf.dance(title)), made_by }, others }
}

pub fn History.draft(self) -> read Draft { @now.draft }

pub fn History.can_undo(self) -> Bool { @others.can_undo() }

pub fn History.can_redo(self) -> Bool { @others.can_redo() }

pub fn History.select(edit self, stretch: Stretch) { @now.draft.select(stretch) }

// An edit that leaves the dance as it was isn't a step to undo, and returns false.
pub fn History.change(edit self, edited: Draft, shown: [Badge]) -> Bool {
  if edited.dance == @now.draft.dance {
    @now.draft = edited
    return false
  }

  @step_to(Version { draft: edited, made_by: :change([]) }, shown)
  true
}

// Notes where the change that has just been made took each badge, so that Undo can take it back.
pub fn History.note_handovers(edit self, before: [Badge], after: [Badge]) {
  var handovers = List<Handover>()
  for routine, was in before {
    if after[routine] != was {
      handovers.push(Handover { from: was.moves, to: after[routine].moves })
    }
  }

  @now.made_by = :change(handovers)
}

pub fn History.start_over(edit self, shown: [Badge]) {
  claim @title == old @title and @draft().dance == original(@title)

  // It takes the dance that was showing, which `save_in` then sets aside.
  claim @just_taken() is some(taken)
    and taken.dance == (old self).draft().dance
    and taken.badges == shown

  @step_to(Version { draft: Draft(original(@title)), made_by: :start_over }, shown)
}

// It's none if there's no step to undo.
pub fn History.undo(edit self, shown: [Badge]) -> Carryover? {
  claim if (old self).just_taken() is some(taken) {
    @draft().dance == taken.dance and result is some(back) and back.returning == taken.badges
  }

  undone = copy @now.made_by
  @now.badges = shown.list()
  if not @others.undo(edit @now) { return none }
  Carryover { staying: undone.spares(shown), returning: @now.badges }
}

pub fn History.redo(edit self, shown: [Badge]) -> Carryover? {
  // A Start over that's redone takes the dance that was showing too.
  claim if result is not none and @just_taken() is some(taken) {
    taken.dance == (old self).draft().dance and taken.badges == shown
  }

  @now.badges = shown.list()
  if not @others.redo(edit @now) { return none }
  Carryover { staying: @now.made_by.spares(shown), returning: @now.badges }
}

pub fn History.save_in(self, edit shelf: Shelf, shown: [Badge]) {
  claim if (old shelf).has(@title) { shelf.dance(@title) == @draft().dance }

  // What a Start over has just taken is set aside.
  claim if shelf.set_aside_from(@title) returns aside {
    if (old shelf).has(@title)
        and @draft().dance == original(@title)
        and @just_taken() is not none {
      aside == @just_taken()
    }
  }

  if @just_taken() is some(taken) { shelf.put_aside(@title, taken) }
  shelf.keep(@title, Snapshot { dance: @now.draft.dance, badges: shown.list() })
}

// What Undo would bring back, if it would take back a Start over.
fn History.just_taken(self) -> Snapshot? {
  if @now.made_by != :start_over { return none }
  var others = copy @others, version = copy @now
  if not others.undo(edit version) { return none }
  Snapshot { dance: version.draft.dance, badges: version.badges }
}

fn History.step_to(edit self, next: Version, shown: [Badge]) {
  @others.record(Version { ..@now, badges: shown.list() })
  @now = next
}

// The badges that stay as this step is taken back or made again. None does across a Start over.
fn Step.spares(self, badges: [Badge]) -> List<Badge> {
  :change(handovers) = self else return []
  badges.filter(badge => not handovers.any(it => badge.moves == it.from or badge.moves == it.to))
}
