// What's saved in the browser, and each way to change it.
import storage
import widgets/toasts
import ../rules/badges { Badge }
import ../rules/dance { Dance }
import ../rules/history { History }
import ../rules/moves { Move }
import ../rules/shelf { Shelf, Snapshot, Title, is_undamaged }
import ./opening

// The area :unsent outlasts a browser that's killed. The first version saved to the usual area, so
// that's where the dances come from until the next save.
live first_slot = storage.slot("dances", Shelf(), from_text: Shelf.read)

// A save that finds another tab's change has the page catch up before it returns.
live slot = storage.slot(
  "dances",
  @first_slot.value,
  from_text: Shelf.read,
  area: :unsent,
  on.outside_change: opening.catch_up(),
)

pub live shelf = @slot.value

pub fn keep_step(history: History, shown: [Badge]) {
  @slot.change(it => history.save_in(edit it, shown))
}

pub fn keep_badges(title: Title, shown: Snapshot) {
  @slot.change(it => it.keep_badges(title, shown))
}

pub fn name_routine(phrase: [Move], name: Str) { @slot.change(it => it.name_routine(phrase, name)) }

pub fn note_open(title: Title) { @slot.change(it => it.note_open(title)) }

pub fn receive(sent: Dance) { @slot.change(it => it.receive(sent)) }

pub fn remove(sent: Dance) { @slot.change(it => it.remove(sent)) }

// Keeps the text of a damaged save, which the next save would replace, and tells the child once.
pub fn report_damage() {
  saved = Storage.get(:unsent, "dances") else Storage.get(:local, "dances") else return
  if is_undamaged(saved) or Storage.get(:unsent, "dances.unread") == saved { return }
  _ = Storage.set(:unsent, "dances.unread", saved)
  toasts.show("Some saved work couldn't be read.", kind: :warning, duration: 0s)
}
