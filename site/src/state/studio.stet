// The dance that's open, its history, and the program that it folds into.
import storage
import extra/undo
import widgets/toasts
import ../rules/badges { Badge, Tint, badges_for, follow_edit }
import ../rules/dance { Dance, Stretch }
import ../rules/draft { Draft }
import ../rules/fold { fold }
import ../rules/line { Line }
import ../rules/moves { Move }
import ../rules/names { as_read }
import ../rules/shelf { Shelf, Title, is_undamaged, original }

// The area :unsent outlasts a browser that's killed. The first version saved to the usual area, so
// that's where the dances come from until the next save.
live first_shelf = storage.slot("dances", Shelf(), from_text: Shelf.read)

live shelf = storage.slot(
  "dances",
  @first_shelf.value,
  from_text: Shelf.read,
  area: :unsent,
  on.outside_change: catch_up(),
)

// What Undo and Redo go between. Versions on two sides of a Start over differ in `start`.
// `followed` has the old and new moves of each routine whose badge followed the step that made it.
pub data Version { draft: Draft, badges: List<Badge> = [], start: Int, followed: List<Text> = [] }

var start = 0
var followed: List<Text> = []
pub var title = @shelf.value.last_title()
pub var draft = Draft(@shelf.value.dance(@title))

// The saved Start over, as of this tab's last load or step.
var set_aside = saved_start_over()
pub var history = first_history(@set_aside)

// The line that the tools act on. The selection is then its first place on that track, so whatever
// changes the selection or the dance ends the choice.
pub var chosen_line: Line? = none

pub live from_friends = @shelf.value.from_friends()
pub live is_removed = not @shelf.value.has(@title)
pub live dance = @draft.dance
pub live selection = @draft.selection
pub live program = fold(@dance)
pub live chosen_block = @chosen_line?.block(@program)
pub live places: List<Stretch> = @chosen_line?.places(@program) else []
live given_names = @shelf.value.given_names
live saved_badges = @shelf.value.badges_of(@title)
live badges = badges_for(@program.phrases, @given_names, staying: @saved_badges)
pub live names: List<Text> = @badges.map(badge => copy badge.name)

pub fn name_of(routine: Size) -> Text { @badges[routine].name }

pub fn tint_of(routine: Size) -> Tint { @badges[routine].tint }

pub fn name_of_phrase(phrase: [Move]) -> Text? {
  name_of(try @program.phrases.find_where(other => other == phrase))
}

pub fn is_name_taken(name: Str, phrase: [Move]) -> Bool {
  any routine, other in @program.phrases {
    other != phrase and as_read(name_of(routine)) == as_read(name)
  }
}

pub fn rename(phrase: [Move], name: Str) {
  save_badges()
  @shelf.change(it => it.name_routine(phrase, name))
  keep(badges_for(@program.phrases, @given_names, staying: @saved_badges, renamed: phrase.list()))
}

pub fn select(stretch: Stretch) {
  end_choice()
  @draft.select(stretch)
}

pub fn choose(line: Line) { @chosen_line = line }

pub fn end_choice() { @chosen_line = none }

// An edit that leaves the dance as it was isn't a step to undo. `phrases` has each routine's moves
// as the edit left them, which only an edit to a line changes.
pub fn accept(edited: Draft, phrases: [List<Move>]) {
  (was, before) = (this_version(), copy @program.phrases)
  @draft = edited
  staying = follow_edit(was.badges, before, phrases, @program.phrases)
  if edited.dance != was.draft.dance {
    @history.record(was)
    @followed = []
    for routine, badge in was.badges {
      if staying[routine] != badge { @followed += [badge.moves, staying[routine].moves] }
    }
  }

  finish_step(staying, [])
}

pub fn start_over() {
  @history.record(this_version())
  go_to(Version { draft: Draft(original(@title)), start: @start + 1 }, [])
}

pub fn undo_edit() -> Bool {
  var version = this_version()
  if not @history.undo(edit version) { return false }
  go_to(version, copy @followed)
  true
}

pub fn redo_edit() -> Bool {
  var version = this_version()
  if not @history.redo(edit version) { return false }
  go_to(version, version.followed)
  true
}

pub fn open(chosen: Title) {
  if chosen == @title { return }
  save_badges()
  @title = chosen
  load()
  @shelf.change(it => it.note_open(chosen))
  save_badges()
}

pub fn receive(sent: Dance) {
  @shelf.change(it => it.receive(sent))
  open(:shared(sent))
}

pub fn remove(sent: Dance) { @shelf.change(it => it.remove(sent)) }

pub fn leave_for_my_dance() {
  @title = :starter(:mine)
  load()
  save_badges_soon()
}

// Keeps the text of a damaged save, which the next save would replace, and tells the child once.
pub fn report_damage() {
  saved = Storage.get(:unsent, "dances") else Storage.get(:local, "dances") else return
  if is_undamaged(saved) or Storage.get(:unsent, "dances.unread") == saved { return }
  _ = Storage.set(:unsent, "dances.unread", saved)
  toasts.show("Some saved work couldn't be read.", kind: :warning, duration: 0s)
}

fn this_version() -> Version {
  Version { draft: @draft, badges: @badges, start: @start, followed: @followed }
}

// A routine that stays keeps its badge, unless this step makes or takes back a Start over, or an
// edit that passed a badge to or from its moves.
fn go_to(version: Version, passed: [Text]) {
  staying = @badges.filter(badge => version.start == @start and not passed.has(badge.moves))
  @draft = version.draft
  @start = version.start
  @followed = version.followed
  finish_step(staying, version.badges)
}

fn finish_step(staying: [Badge], returning: [Badge]) {
  end_choice()
  next = badges_for(@program.phrases, @given_names, staying: staying, returning: returning)
  (open_title, edited, before) = (copy @title, copy @dance, before_start_over())
  @shelf.change(it => {
    if before is some(taken) { it.start_over(open_title, taken.draft.dance, taken.badges) }
    it.keep(open_title, edited, next)
  })

  @set_aside = saved_start_over()
}

// What Undo would bring back, if it would take back a Start over.
fn before_start_over() -> Version? {
  if @dance != original(@title) { return none }
  var steps = copy @history, version = this_version()
  if steps.undo(edit version) and version.start != @start { version } else { none }
}

// Badges that aren't saved are worked out afresh whenever a name is given, in any dance or tab, so
// they could change. A page doesn't save as it loads, since what a crash took may yet come back.
fn save_badges() { keep(copy @badges) }

fn keep(worn: [Badge]) {
  if worn == @saved_badges { return }
  (open_title, shown) = (copy @title, copy @dance)
  @shelf.change(it => it.keep_badges(open_title, shown, worn))
}

fn load() {
  end_choice()
  @draft = Draft(@shelf.value.dance(@title))
  @start = 0
  @followed = []
  @set_aside = saved_start_over()
  @history = first_history(@set_aside)
}

fn saved_start_over() -> Version? {
  Version {
    draft: Draft(try @shelf.value.before_start_over(@title)),
    badges: @shelf.value.badges_before_start_over(@title),
    start: -1,
  }
}

// Start over takes a whole dance in one tap, so that step outlasts the rest of the history.
fn first_history(before: Version?) -> undo.History<Version> {
  var steps = undo.History<Version>.new(max_steps: 200)
  if before is some(version) { steps.record(version) }
  steps
}

// If another tab has edited this dance, the history has to go, or Undo would erase that work.
// The same goes for what comes back after a crash. A Start over can leave the moves as they were.
fn catch_up() {
  report_damage()
  if @shelf.value.dance(@title) != @draft.dance or saved_start_over() != @set_aside { load() }
  save_badges_soon()
}

// More of another tab's changes may be on their way, and a save made before then would undo them.
action save_badges_soon() {
  restart if running

  await sleep(500ms)
  save_badges()
}
