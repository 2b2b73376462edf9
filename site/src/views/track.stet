// One dancer's row of the timeline.
import icons { Icon }
import ../rules/change { Change }
import ../rules/moves { Dancer, Move }
import ../state/advice
import ../state/carrying
import ../state/choosing
import ../state/editing
import ../state/pressing
import ../state/studio
import ./bands { Bands }
import ./critter { Portrait }
import ./move_icon { MoveIcon }

pub view Track(dancer: Dancer) {
  live moves = studio.dance.track(dancer).list()
  live is_chosen = studio.selection.dancer == dancer

  <div
    id="track-{dancer.name}"
    class="track dancer-{dancer.name}"
    role="group"
    aria-label="{dancer.label}'s track"
  >
    <div class="name-cell">
      <button
        id="name-{dancer.name}"
        class="plain name"
        aria-label="Add moves to {dancer.label}"
        aria-pressed={@is_chosen}
        on.click={editing.pick_end(dancer)}
      >
        <Portrait dancer={dancer}/>
        {dancer.label}
      </button>
    </div>
    <div
      id="lane-{dancer.name}"
      class="lane"
      role="presentation"
      on.click={if event.target_is_self { editing.pick_end(dancer) }}
    >
      for beat, move in @moves key beat { <Tile dancer={dancer} beat={beat} move={move}/> }
      <Bands dancer={dancer}/>
      if advice.hint is some(hint) and hint.change.dancer == dancer and carrying.cargo is none {
        <Bulb change={hint.change}/>
      }
      if @moves.is_empty() and carrying.cargo is none {
        <p class="invitation">
          if @is_chosen {
            "Tap a move above, or drag one here."
          } else {
            "{dancer.label} has no moves yet."
          }
        </p>
      }
      if carrying.landing is some(gap) and gap.dancer == dancer {
        <div class="landing" style.--at={gap.from}></div>
      }
      if @is_chosen and carrying.cargo is none {
        <div id="caret" class="caret" style.--at={studio.selection.to}></div>
      }
    </div>
  </div>
}

view Tile(dancer: Dancer, beat: Size, move: Move) {
  is_marked = choosing.places.any(place => place.has(dancer, beat))

  <button
    id="tile-{dancer.name}-{beat}"
    class="plain tile move-{move.name}"
    tabindex={if studio.selection.has(dancer, beat) { 0 } else { -1 }}
    aria-label="{dancer.label}, beat {beat + 1}: {move.label}"
    aria-pressed={studio.selection.has(dancer, beat)}
    aria-description={if is_marked { "Part of the chosen line" } else { none }}
    class.marked={is_marked}
    class.lifted={carrying.is_lifted(dancer, beat)}
    class.making-room={carrying.landing is some(gap) and gap.dancer == dancer and gap.from <= beat}
    on.pointerdown={pressing.begin(:tile(dancer, beat, event.shift), event.handle)}
    on.click={pressing.tap(:tile(dancer, beat, event.shift))}
  >
    <MoveIcon move={move}/>
  </button>
}

// Marks the tile that the hint is about, or the gap if it's about adding a move.
view Bulb(change: Change) {
  <div id="bulb" class="bulb" style.--at={change.beat} style.--size={change.stretch().size()}>
    <Icon name={icons.lightbulb}/>
  </div>
}
