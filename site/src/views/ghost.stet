// The moves that are being dragged, drawn at the pointer.
import browser
import icons { Icon }
import ../state/carrying
import ./move_icon { MoveIcon }

const most_shown = 6

pub view Ghost() {
  task scroll_near_the_edges {
    timeline = document.element("div#timeline")

    // The release then goes to the timeline, and isn't also a tap on whatever was picked up.
    carrying.drag.capture_in(timeline)
    var last_frame = await Window.next_frame()
    loop {
      now = await Window.next_frame()
      if carrying.is_dragging { carrying.drag.scroll_near_edges(timeline, now - last_frame) }
      carrying.aim()
      last_frame = now
    }
  }

  <div
    class="carried"
    class.leaving={carrying.would_remove}
    style.left="{carrying.drag.pointer.x}px"
    style.top="{carrying.drag.pointer.y}px"
    aria-hidden="true"
  >
    for at, move in carrying.moves.first_items(most_shown) key at {
      <span class="swatch move-{move.name}"><MoveIcon move={move}/></span>
    }
    if carrying.moves.size > most_shown {
      <span class="tag">"+{carrying.moves.size - most_shown}"</span>
    }
    if carrying.would_remove {
      <span class="tag"><Icon name={icons.eraser}/>"Let go to remove"</span>
    }
  </div>
}
