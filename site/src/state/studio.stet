// The dance that's open, its history, and the program that it folds into.
import storage
import widgets/toasts
import ../rules/badges { Badge, Tint, badges_for, follow_edit }
import ../rules/dance { Dance, Stretch }
import ../rules/draft { Draft }
import ../rules/fold { fold }
import ../rules/history { Carryover, History }
import ../rules/line { Line }
import ../rules/moves { Move }
import ../rules/names { as_read }
import ../rules/shelf { Shelf, Snapshot, Title, is_undamaged }

// The area :unsent outlasts a browser that's killed. The first version saved to the usual area, so
// that's where the dances come from until the next save.
live first_shelf = storage.slot("dances", Shelf(), from_text: Shelf.read)

live shelf = storage.slot(
  "dances",
  @first_shelf.value,
  from_text: Shelf.read,
  area: :unsent,
  on.outside_change: catch_up(),
)

pub var history = History.open(@shelf.value, @shelf.value.last_title())
pub live title = @history.title
pub live draft = @history.draft()

// What the save had set aside, as of this tab's last load or step.
var known_aside = @shelf.value.set_aside_from(@title)

// The line that the tools act on. The selection is then its first place on that track, so whatever
// changes the selection or the dance ends the choice.
pub var chosen_line: Line? = none

pub live from_friends = @shelf.value.from_friends()
pub live is_removed = not @shelf.value.has(@title)
pub live dance = @draft.dance
pub live selection = @draft.selection
pub live program = fold(@dance)
pub live chosen_block = @chosen_line?.block(@program)
pub live places: List<Stretch> = @chosen_line?.places(@program) else []
live given_names = @shelf.value.given_names
live saved_badges = @shelf.value.badges_of(@title)
live badges = badges_for(@program.phrases, @given_names, staying: @saved_badges)
pub live names: List<Text> = @badges.map(badge => copy badge.name)

pub fn name_of(routine: Size) -> Text { @badges[routine].name }

pub fn tint_of(routine: Size) -> Tint { @badges[routine].tint }

pub fn name_of_phrase(phrase: [Move]) -> Text? {
  name_of(try @program.phrases.find_where(other => other == phrase))
}

pub fn is_name_taken(name: Str, phrase: [Move]) -> Bool {
  any routine, other in @program.phrases {
    other != phrase and as_read(name_of(routine)) == as_read(name)
  }
}

pub fn rename(phrase: [Move], name: Str) {
  save_badges()
  @shelf.change(it => it.name_routine(phrase, name))
  keep(badges_for(@program.phrases, @given_names, staying: @saved_badges, renamed: phrase.list()))
}

pub fn select(stretch: Stretch) {
  end_choice()
  @history.select(stretch)
}

pub fn choose(line: Line) { @chosen_line = line }

pub fn end_choice() { @chosen_line = none }

// `phrases` has each routine's moves as the edit left them, which only an edit to a line changes.
pub fn accept(edited: Draft, phrases: [List<Move>]) {
  (shown, before) = (copy @badges, copy @program.phrases)
  is_step = @history.change(edited, shown)
  staying = follow_edit(shown, before, phrases, @program.phrases)
  if is_step { @history.note_handovers(shown, staying) }
  finish_step(Carryover { staying })
}

pub fn start_over() {
  @history.start_over(copy @badges)
  finish_step(Carryover {})
}

pub fn undo_edit() -> Bool {
  finish_step(@history.undo(copy @badges) else return false)
  true
}

pub fn redo_edit() -> Bool {
  finish_step(@history.redo(copy @badges) else return false)
  true
}

pub fn open(next: Title) {
  if next == @title { return }
  save_badges()
  load(next)
  @shelf.change(it => it.note_open(next))
  save_badges()
}

pub fn receive(sent: Dance) {
  @shelf.change(it => it.receive(sent))
  open(:shared(sent))
}

pub fn remove(sent: Dance) { @shelf.change(it => it.remove(sent)) }

pub fn leave_for_my_dance() {
  load(:starter(:mine))
  save_badges_soon()
}

// Keeps the text of a damaged save, which the next save would replace, and tells the child once.
pub fn report_damage() {
  saved = Storage.get(:unsent, "dances") else Storage.get(:local, "dances") else return
  if is_undamaged(saved) or Storage.get(:unsent, "dances.unread") == saved { return }
  _ = Storage.set(:unsent, "dances.unread", saved)
  toasts.show("Some saved work couldn't be read.", kind: :warning, duration: 0s)
}

fn finish_step(kept: Carryover) {
  end_choice()
  next =
    badges_for(@program.phrases, @given_names, staying: kept.staying, returning: kept.returning)
  stepped = copy @history
  @shelf.change(it => stepped.save_in(edit it, next))
  @known_aside = @shelf.value.set_aside_from(@title)
}

// Badges that aren't saved are worked out afresh whenever a name is given, in any dance or tab, so
// they could change. A page doesn't save as it loads, since what a crash took may yet come back.
fn save_badges() { keep(copy @badges) }

fn keep(worn: [Badge]) {
  if worn == @saved_badges { return }
  (open_title, shown) = (copy @title, Snapshot { dance: @dance, badges: worn.list() })
  @shelf.change(it => it.keep_badges(open_title, shown))
}

fn load(next: Title) {
  end_choice()
  @history = History.open(@shelf.value, next)
  @known_aside = @shelf.value.set_aside_from(next)
}

// If another tab has edited this dance, the history has to go, or Undo would erase that work.
// The same goes for what comes back after a crash. A Start over can leave the moves as they were.
fn catch_up() {
  report_damage()
  saved = @shelf.value
  if saved.dance(@title) != @dance or saved.set_aside_from(@title) != @known_aside {
    load(copy @title)
  }

  save_badges_soon()
}

// More of another tab's changes may be on their way, and a save made before then would undo them.
action save_badges_soon() {
  restart if running

  await sleep(500ms)
  save_badges()
}
