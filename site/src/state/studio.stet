// The dance that's open, the steps that change it, and the program that it folds into.
import ../rules/badges { follow_edit }
import ../rules/dance { Stretch }
import ../rules/draft { Draft }
import ../rules/fold { fold }
import ../rules/history { Carryover, History }
import ../rules/moves { Move }
import ../rules/shelf { Title }
import ./choosing
import ./naming
import ./saving

pub var history = History.open(saving.shelf, saving.shelf.last_title())
pub live title = @history.title
pub live draft = @history.draft()
pub live dance = @draft.dance
pub live selection = @draft.selection
pub live program = fold(@dance)

// What the save had set aside, as of this tab's last load or step.
var known_aside = saving.shelf.set_aside_from(@title)

pub fn load(next: Title) {
  choosing.end()
  @history = History.open(saving.shelf, next)
  @known_aside = saving.shelf.set_aside_from(next)
}

// A Start over can leave the saved moves as they were, so what's set aside counts too.
pub fn is_behind_the_save() -> Bool {
  saving.shelf.dance(@title) != @dance or saving.shelf.set_aside_from(@title) != @known_aside
}

pub fn select(stretch: Stretch) {
  choosing.end()
  @history.select(stretch)
}

// `phrases` has each routine's moves as the edit left them, which only an edit to a line changes.
pub fn accept(edited: Draft, phrases: [List<Move>]) {
  (shown, before) = (copy naming.badges, copy @program.phrases)
  is_step = @history.change(edited, shown)
  staying = follow_edit(shown, before, phrases, @program.phrases)
  if is_step { @history.note_handovers(shown, staying) }
  finish_step(Carryover { staying })
}

pub fn start_over() {
  @history.start_over(copy naming.badges)
  finish_step(Carryover {})
}

pub fn undo_edit() -> Bool {
  step = @history.undo(copy naming.badges) else return false
  finish_step(step)
  true
}

pub fn redo_edit() -> Bool {
  step = @history.redo(copy naming.badges) else return false
  finish_step(step)
  true
}

fn finish_step(step: Carryover) {
  choosing.end()
  saving.keep_step(copy @history, naming.badges_after(step))
  @known_aside = saving.shelf.set_aside_from(@title)
}
