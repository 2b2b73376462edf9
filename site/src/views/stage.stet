// The stage, with each dancer where the playhead has them and a trail where they've been.
import ../rules/floor { Stance, columns, route, rows }
import ../rules/moves { Dancer }
import ../rules/pose { Effect, Pose, pose_at }
import ../state/playback
import ../state/studio
import ./critter { Critter }

// A point in the picture, and how large things look there.
data Point { x: F64, y: F64, scale: F64 }

fn project(column: F64, row: F64) -> Point {
  scale = 1.0 / (1.0 + 0.055 * (F64(rows) - 0.5 - row))
  Point {
    x: 320.0 + (column - F64(columns - 1) / 2.0) * 47.0 * scale,
    y: 740.0 * scale - 370.0,
    scale,
  }
}

fn Point.pair(self) -> Text { "{@x.to_fixed(1)},{@y.to_fixed(1)}" }

fn trail_through(stances: [Stance]) -> Text {
  stances.map(stance => project(F64(stance.column), F64(stance.row)).pair()).join(" ")
}

// A path round some squares of the floor, from a corner square.
fn patch(column: Int, row: Int, width: Int, depth: Int) -> Text {
  corners = [(0, 0), (width, 0), (width, depth), (0, depth)]
  points = corners.map(((x, y)) => project(F64(column + x) - 0.5, F64(row + y) - 0.5).pair())
  "M{points.join(" ")}Z"
}

fn checkers() -> Text {
  var path = ""
  for square in 0..columns * rows by 2 { path.add(patch(square % columns, square / columns, 1, 1)) }

  path
}

pub view Stage() {
  live poses =
    Dancer.all.map(dancer => (dancer, pose_at(dancer, studio.dance.track(dancer), playback.time)))

  <div class="stage">
    <svg viewBox="0 20 640 370" role="img" aria-label="Pip, Bo and Luna on the stage">
      <Scenery/>
      for (dancer, pose) in @poses key dancer { <Trail dancer={dancer} pose={pose}/> }
      for (dancer, pose) in @poses.sorted_by(
        ((_, pose)) => (pose.row * 100.0).to_int_clamped(-100, 1000)
      )
          key dancer {
        <Performer dancer={dancer} pose={pose}/>
      }
    </svg>
  </div>
}

view Scenery() {
  <rect class="boards" x="-2000" y="150" width="4640" height="2000"/>
  <path class="floor" d={patch(0, 0, columns, rows)}/>
  <path class="checkers" d={checkers()}/>
  <path
    class="wire"
    d="M-640 30 Q-480 110 -320 30 T-320 30 Q-160 110 0 30 Q160 110 320 30 Q480 110 640 30 Q800 110 960 30 Q1120 110 1280 30"
  />
  for bulb in -16..32 {
    along = (F64(bulb.floor_mod(8)) + 0.5) / 8.0
    <circle
      class="bulb"
      class.glowing={(bulb + playback.beat) % 2 == 0}
      cx={40 * bulb + 20}
      cy={37.0 + 160.0 * along * (1.0 - along)}
      r="6"
      fill="hsl({bulb.floor_mod(5) * 72 + 40} 100% 74%)"
    />
  }
}

view Trail(dancer: Dancer, pose: Pose) {
  live stances = route(dancer, studio.dance.track(dancer))
  live so_far = trail_through(@stances.first_items(playback.beat + 1))

  <g class="dancer-{dancer.name}">
    <polyline class="route" points={trail_through(@stances)}/>
    <polyline
      id="trail-{dancer.name}"
      class="trail"
      points="{@so_far} {project(pose.column, pose.row).pair()}"
    />
  </g>
}

view Performer(dancer: Dancer, pose: Pose) {
  at = project(pose.column, pose.row)

  <g
    id="performer-{dancer.name}"
    class="dancer-{dancer.name}"
    transform="translate({at.pair()}) scale({(1.2 * at.scale).to_fixed(3)})"
  >
    <g transform="scale(1 0.55)">
      <circle class="shadow" r={25.0 - 8.0 * pose.lift}/>
      <path
        class="pointer"
        d="M-11 31 L0 46 L11 31Z"
        transform="rotate({(-pose.heading.to_degrees()).to_fixed(0)})"
      />
    </g>
    <Critter dancer={dancer} pose={pose}/>
    <Flourish effect={pose.effect}/>
  </g>
}

view Flourish(effect: Effect) {
  match effect {
    :nothing => {}
    :sparks => <path
      class="sparks"
      d="M-36 -52 l-10 -8 M-41 -37 l-13 -1 M36 -52 l10 -8 M41 -37 l13 -1"
    />
    :snooze => <text x="40" y="-62">"z z"</text>
    :bump => <text y="-92">"bump!"</text>
  }
}
