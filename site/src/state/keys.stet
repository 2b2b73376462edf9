// The keyboard's shortcuts. One list feeds both the keys and the help sheet.
import widgets/shortcuts { Command }
import ../rules/dance { Stretch }
import ../rules/moves { Move }
import ./choosing
import ./editing
import ./playback
import ./pressing
import ./studio

pub type Order =
  | add(Move)
  | along(Int)
  | across(Int)
  | widen(Int)
  | again
  | remove
  | one_more
  | one_less
  | undo
  | redo
  | play
  | let_go

pub const commands: List<Command<Order>> = Move.all.list().map(move => {
  Command { id: Order.add(move), label: "Add “{move.label}”", keys: move.letter }
})
  + [
    Command { id: Order.play, label: "Play or pause", keys: "p" },
    Command { id: Order.again, label: "Do the selection or the line again", keys: "a" },
    Command { id: Order.remove, label: "Remove the selection or the line", keys: "backspace" },
    Command { id: Order.one_more, label: "Do the chosen loop one more time", keys: "plus" },
    Command { id: Order.one_less, label: "Do the chosen loop one less time", keys: "-" },
    Command { id: Order.along(-1), label: "Select the move before", keys: "left" },
    Command { id: Order.along(1), label: "Select the move after", keys: "right" },
    Command { id: Order.widen(-1), label: "Take in the move before", keys: "shift+left" },
    Command { id: Order.widen(1), label: "Take in the move after", keys: "shift+right" },
    Command { id: Order.across(-1), label: "Go up a track", keys: "up" },
    Command { id: Order.across(1), label: "Go down a track", keys: "down" },
    Command { id: Order.let_go, label: "Let go of a chosen line, or a drag", keys: "escape" },
    Command { id: Order.undo, label: "Undo", keys: "mod+z" },
    Command { id: Order.redo, label: "Redo", keys: "mod+shift+z" },
  ]

// These work too, but would only clutter the help sheet.
const unlisted: List<Command<Order>> = [
  Command { id: Order.remove, label: "Remove the selection", keys: "delete" },
  Command { id: Order.one_more, label: "Do the chosen loop one more time", keys: "=" },
  Command { id: Order.one_more, label: "Do the chosen loop one more time", keys: "shift+plus" },
  Command { id: Order.redo, label: "Redo", keys: "mod+y" },
]

var listener = shortcuts.Listener()

pub fn press(event: KeyEvent) {
  // An open menu lets through the keys that it has no use for.
  if not Window.find("[role=menu]", "role").is_empty() { return }
  order = @listener.press(event, commands + unlisted) else return
  match order {
    :add(move) => editing.add_move(move)
    :along(step) => go_to(studio.draft.neighbor(step))
    :across(step) => go_to(studio.draft.level_with(step))
    :widen(step) => widen(step)
    :again => editing.do_again()
    :remove => editing.remove()
    :one_more => editing.change_line(:one_more)
    :one_less => editing.change_line(:one_less)
    :undo => editing.undo()
    :redo => editing.redo()
    :play => playback.play_or_pause()
    :let_go => {
      pressing.give_up()
      choosing.end()
    }
  }
}

// The focus goes along, so that a screen reader says which move has been reached.
fn go_to(stretch: Stretch) {
  editing.pick(stretch)
  focus_on(stretch, stretch.from)
}

// The focus goes to the end that has grown, which brings that into sight.
fn widen(step: Int) {
  wider = studio.draft.widened(step)
  studio.select(wider)
  focus_on(wider, if step < 0 { wider.from } else { wider.to - 1 })
}

fn focus_on(stretch: Stretch, beat: Int) {
  name = stretch.dancer.name
  Window.focus(if stretch.size() > 0 { "tile-{name}-{beat}" } else { "name-{name}" })
}
