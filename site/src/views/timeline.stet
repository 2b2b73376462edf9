// A ruler of beats, and under it a track for each dancer.
import ../rules/dance { max_beats }
import ../rules/moves { Dancer }
import ../state/playback
import ../state/studio
import ./scrolling { Scrolling }
import ./track { Track }

// The tracks mustn't scroll under a pointer that's holding the playhead, or it would run away.
var is_scrubbing = false

// The slider stops at this many places in each beat.
const ticks = 20

fn bring_into_sight(beat: Int) {
  Scrolling.follow_across("timeline", ".ruler span:nth-child({min(beat + 1, max_beats)})")
}

pub view Timeline() {
  task follow_the_playhead {
    restart on playback.beat, playback.jumps

    if not @is_scrubbing { bring_into_sight(playback.beat) }
  }

  task follow_the_selection {
    restart on studio.selection

    // A dance that has just been opened is selected at its end, but is best seen from its start.
    is_at_start = playback.time == 0.0 and not playback.is_moving
    if studio.selection.size() <= 1 and not is_at_start { bring_into_sight(studio.selection.from) }
  }

  <div id="timeline" class="timeline">
    <div class="sheet" style.--beats={max_beats}>
      <Ruler/>
      for dancer in Dancer.all { <Track dancer={dancer}/> }
      <div id="playhead" class="playhead" style.--time={playback.time}></div>
    </div>
  </div>
}

view Ruler() {
  <div class="ruler-row">
    <div class="corner"></div>
    <div class="ruler">
      for beat in 1..=max_beats { <span aria-hidden="true">"{beat}"</span> }
      <Scrubber/>
    </div>
  </div>
}

// An unseen slider lies over the ruler, so that the playhead follows a mouse, a finger or the keys.
view Scrubber() {
  live beats = studio.dance.beats()

  <input
    type="range"
    aria-label="Playhead"
    aria-valuetext={if playback.beat < @beats { "Beat {playback.beat + 1}" } else { "The end" }}
    min="0"
    max={max_beats * ticks}
    value={(playback.time * F64(ticks)).round().to_int_clamped(0, max_beats * ticks)}
    on.pointerdown={@is_scrubbing = true}
    on.pointerup={@is_scrubbing = false}
    on.pointercancel={@is_scrubbing = false}
    on.input={playback.scrub(F64(value) / F64(ticks))}
    on.keydown={step_by_key(event)}
  />
}

// Here the arrows move the playhead by whole beats, and don't move the selection as they do
// elsewhere.
fn step_by_key(event: KeyEvent) {
  match event.key {
    "ArrowLeft" | "ArrowDown" => playback.scrub(playback.time.ceil() - 1.0)
    "ArrowRight" | "ArrowUp" => playback.scrub(playback.time.floor() + 1.0)
    else => return
  }

  event.prevent_default()
  event.stop_propagation()
}
