// The dance that's open, its history, and the program that it folds into.
import extra/undo
import ../rules/dance { Dance, Stretch }
import ../rules/draft { Draft }
import ../rules/fold { fold }
import ../rules/names { name_routines }

pub var draft = Draft(Dance())
pub var history = undo.History<Draft>.new(max_steps: 200)

pub live dance = @draft.dance
pub live selection = @draft.selection
pub live program = fold(@dance)
live routine_names = name_routines(@program.phrases)

pub fn name_of(routine: Size) -> Text { @routine_names[routine] }

pub fn select(stretch: Stretch) { @draft.select(stretch) }

// An edit that leaves the dance as it was isn't a step to undo.
pub fn accept(edited: Draft) {
  if edited.dance != @draft.dance { @history.record(@draft) }
  @draft = edited
}

pub fn undo_edit() -> Bool { @history.undo(edit @draft) }

pub fn redo_edit() -> Bool { @history.redo(edit @draft) }
