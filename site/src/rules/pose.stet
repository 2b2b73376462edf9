// How a dancer looks part of the way through a move.
import math { pi, tau }
import ./floor { Stance, route }
import ./moves { Dancer, Move }

// Each move is over by this far into its beat, so that a pause there shows what it did.
pub const settled = 0.85

pub type Effect = nothing | sparks | snooze | bump

pub data Pose {
  column: F64 = 0.0,
  row: F64 = 0.0,

  // Which way the dancer is heading, and how far they've twirled from that, in radians.
  heading: F64 = 0.0,
  twirl: F64 = 0.0,

  // These go from 0 at rest to 1 at their fullest. `stride` goes to -1 too, for the other foot.
  lift: F64 = 0.0,
  stride: F64 = 0.0,
  hands_up: F64 = 0.0,
  hands_together: F64 = 0.0,
  effect: Effect = :nothing,
}

// `time` is in beats.
pub fn pose_at(dancer: Dancer, moves: [Move], time: F64) -> Pose {
  beat = time.to_int_clamped(0, moves.size)
  stance = route(dancer, moves)[beat]
  move = moves.get(beat) else return standing(stance)
  during(stance, move, min((time - F64(beat)) / settled, 1.0))
}

fn standing(stance: Stance) -> Pose {
  Pose { column: F64(stance.column), row: F64(stance.row), heading: F64(stance.turns) * pi / 2.0 }
}

fn during(stance: Stance, move: Move, progress: F64) -> Pose {
  (from, to) = (standing(stance), standing(stance.after(move)))
  eased = progress * progress * (3.0 - 2.0 * progress)
  swell = (pi * progress).sin()
  match move {
    :step | :back if from == to => bumping(stance, move, swell)
    :step | :back => Pose {
      ..from,
      column: from.column + (to.column - from.column) * eased,
      row: from.row + (to.row - from.row) * eased,
      lift: 0.1 * swell,
      stride: (tau * progress).sin(),
    }
    :left | :right => Pose {
      ..from,
      heading: from.heading + (to.heading - from.heading) * eased,
      lift: 0.12 * swell,
    }
    :hop => Pose { ..from, lift: swell, hands_up: swell }
    :twirl => Pose { ..from, twirl: tau * eased, lift: 0.2 * swell, hands_up: 0.6 * swell }
    :clap => Pose {
      ..from,
      hands_together: min(1.3 * swell, 1.0),
      effect: if progress > 0.3 { :sparks } else { :nothing },
    }
    :wait => Pose { ..from, effect: if progress > 0.0 { :snooze } else { :nothing } }
  }
}

// The dancer leans toward the edge of the stage, and comes back.
fn bumping(stance: Stance, move: Move, swell: F64) -> Pose {
  (across, down) = stance.stride(move)
  from = standing(stance)
  Pose {
    ..from,
    column: from.column + 0.3 * swell * F64(across),
    row: from.row + 0.3 * swell * F64(down),
    effect: :bump,
  }
}

test "a step is halfway across in the middle, and has arrived once it has settled" {
  expect pose_at(:bo, [:step], settled / 2.0).row == 3.5
  expect pose_at(:bo, [:step], settled).row == 4.0
  expect pose_at(:bo, [:step], 9.0) == Pose { column: 6.0, row: 4.0 }
}

test "a dancer never jumps from one beat to the next" (dancer: Dancer, moves: List<Move>) {
  for beat in 1..=moves.size {
    (before, after) = (pose_at(dancer, moves, F64(beat) - 0.01), pose_at(dancer, moves, F64(beat)))
    gap = (before.column - after.column).abs() + (before.row - after.row).abs()
    expect gap + (before.heading - after.heading).abs() + (before.lift - after.lift).abs() < 0.001
  }
}
