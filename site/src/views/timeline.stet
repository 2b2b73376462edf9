// A ruler of beats, and under it a track for each dancer.
import ../rules/dance { max_beats }
import ../rules/moves { Dancer }
import ./track { Track }

pub view Timeline() {
  <div id="timeline" class="timeline">
    <div class="sheet" style.--beats={max_beats}>
      <Ruler/>
      for dancer in Dancer.all { <Track dancer={dancer}/> }
    </div>
  </div>
}

view Ruler() {
  <div class="ruler-row">
    <div class="corner"></div>
    <div class="ruler">
      for beat in 1..=max_beats { <span aria-hidden="true">"{beat}"</span> }
    </div>
  </div>
}
