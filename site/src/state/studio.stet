// The dance that's open, its history, and the program that it folds into.
import storage
import extra/undo
import ../rules/dance { Dance, Stretch }
import ../rules/draft { Draft }
import ../rules/fold { fold }
import ../rules/moves { Move }
import ../rules/names { as_read, name_routines }
import ../rules/shelf { Shelf, Title, original }

// The area :unsent outlasts a browser that's killed. The first version saved to the usual area, so
// that's where the dances come from until the next save.
live first_shelf = storage.slot("dances", Shelf())

live shelf =
  storage.slot("dances", @first_shelf.value, area: :unsent, on.outside_change: catch_up())

pub var title = @shelf.value.last_title()
pub var draft = Draft(@shelf.value.dance(@title))
pub var history = first_history(@shelf.value, @title)

pub live from_friends = @shelf.value.from_friends()
pub live dance = @draft.dance
pub live selection = @draft.selection
pub live program = fold(@dance)
live routine_names = name_routines(@program.phrases, @shelf.value.routine_names)

pub fn name_of(routine: Size) -> Text { @routine_names[routine] }

pub fn name_of_phrase(phrase: [Move]) -> Text? {
  name_of(try @program.phrases.find_where(other => other == phrase))
}

pub fn is_name_taken(name: Str, phrase: [Move]) -> Bool {
  any routine, other in @program.phrases {
    other != phrase and as_read(name_of(routine)) == as_read(name)
  }
}

pub fn rename(phrase: [Move], name: Str) { @shelf.change(it => it.name_routine(phrase, name)) }

pub fn select(stretch: Stretch) { @draft.select(stretch) }

// An edit that leaves the dance as it was isn't a step to undo.
pub fn accept(edited: Draft) {
  if edited.dance != @draft.dance { @history.record(@draft) }
  @draft = edited
  save()
}

pub fn start_over() {
  open_title = copy @title
  @shelf.change(it => it.start_over(open_title))
  accept(Draft(original(open_title)))
}

pub fn undo_edit() -> Bool {
  if not @history.undo(edit @draft) { return false }
  save()
  true
}

pub fn redo_edit() -> Bool {
  if not @history.redo(edit @draft) { return false }
  save()
  true
}

pub fn open(chosen: Title) {
  if chosen == @title { return }
  @title = chosen
  load()
  @shelf.change(it => it.note_open(chosen))
}

pub fn receive(sent: Dance) {
  @shelf.change(it => it.receive(sent))
  open(:shared(sent))
}

fn save() {
  (open_title, edited) = (copy @title, copy @draft.dance)
  @shelf.change(it => it.keep(open_title, edited))
}

fn load() {
  @draft = Draft(@shelf.value.dance(@title))
  @history = first_history(@shelf.value, @title)
}

// Start over takes a whole dance in one tap, so that step outlasts the rest of the history.
fn first_history(saved: Shelf, opened: Title) -> undo.History<Draft> {
  var steps = undo.History<Draft>.new(max_steps: 200)
  if saved.before_start_over(opened) is some(before) { steps.record(Draft(before)) }
  steps
}

// If another tab has edited this dance, the history has to go, or Undo would erase that work.
fn catch_up() {
  if @shelf.value.dance(@title) != @draft.dance { load() }
}
