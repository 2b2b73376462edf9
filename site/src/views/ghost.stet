// The moves that are being dragged, drawn at the pointer.
import icons { Icon }
import ../state/carrying
import ./move_icon { MoveIcon }

const most_shown = 6

pub view Ghost() {
  <div
    class="carried"
    class.leaving={carrying.would_remove}
    style.left="{carrying.drag.pointer.x}px"
    style.top="{carrying.drag.pointer.y}px"
    aria-hidden="true"
  >
    for at, move in carrying.moves.first_items(most_shown) key at {
      <span class="swatch move-{move.name}"><MoveIcon move={move}/></span>
    }
    if carrying.moves.size > most_shown {
      <span class="tag">"+{carrying.moves.size - most_shown}"</span>
    }
    if carrying.would_remove {
      <span class="tag"><Icon name={icons.eraser}/>"Let go to remove"</span>
    }
  </div>
}
