// The moves to choose from, and the tools that act on the selection or the chosen line.
import icons { Icon }
import widgets/menus
import ../rules/moves { Move }
import ../state/editing
import ../state/pressing
import ../state/studio
import ./move_icon { MoveIcon }

pub view Palette() {
  <div class="palette" role="group" aria-label="Moves">
    for move in Move.all {
      <button
        class="plain piece move-{move.name}"
        aria-label="Add {move.label}"
        on.click={pressing.tap(:move(move))}
        on.pointerdown={pressing.begin(:move(move), event.handle)}
      >
        <MoveIcon move={move}/>
        <span>{move.label}</span>
      </button>
    }
  </div>
}

pub view Tools() {
  <div class="tools" role="group" aria-label="Tools">
    <button class="ghost tool" disabled={not editing.has_selection} on.click={editing.do_again()}>
      <Icon name={icons.copy_plus}/>"Again"
    </button>
    <menus.Menu class="ghost tool" disabled={not editing.can_swap}>
      view label() { <Icon name={icons.replace}/>"Swap" }
      for move in Move.all {
        <menus.MenuItem aria-label="Swap for {move.label}" on.click={editing.swap_for(move)}>
          <span class="swatch move-{move.name}"><MoveIcon move={move}/></span>
          {move.label}
        </menus.MenuItem>
      }
    </menus.Menu>
    <button class="ghost tool" disabled={not editing.can_remove} on.click={editing.remove()}>
      <Icon name={icons.eraser}/>"Remove"
    </button>
    <button class="ghost tool" disabled={not studio.history.can_undo()} on.click={editing.undo()}>
      <Icon name={icons.undo_2}/>"Undo"
    </button>
    <button class="ghost tool" disabled={not studio.history.can_redo()} on.click={editing.redo()}>
      <Icon name={icons.redo_2}/>"Redo"
    </button>
  </div>
}
