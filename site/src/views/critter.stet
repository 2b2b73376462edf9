// Draws a dancer, with their feet at the origin. The body is a ball, and the face, hands and tail
// slide round it as it turns.
import math { pi }
import ../rules/moves { Dancer }
import ../rules/pose { Pose }

const radius = 27.0
const curl = "M0 3 C13 5 18 -5 14 -16"

pub view Critter(dancer: Dancer, pose: Pose) {
  // A dancer who's side-on is turned a little toward us, as on a real stage, so that the face
  // shows.
  angle = pose.heading + pose.twirl - 0.62 * (pose.heading + pose.twirl).sin()
  stretch = 1.0 + 0.08 * pose.lift

  <g
    class="critter dancer-{dancer.name}"
    transform="translate(0 {-46.0 * pose.lift}) scale({1.0 / stretch} {stretch})"
  >
    for side in [-1.0, 1.0] key side > 0.0 {
      <ellipse
        class="limb"
        cx={11.0 * side * angle.cos() + 4.0 * angle.sin()}
        cy={-4.0 - 6.0 * max(side * pose.stride, 0.0)}
        rx="9"
        ry="5.5"
      />
      <Ear dancer={dancer} angle={angle} side={side}/>
    }
    <Limbs dancer={dancer} pose={pose} angle={angle} is_in_front={false}/>
    <ellipse class="coat" cy="-34" rx={radius} ry="29"/>
    <Face dancer={dancer} angle={angle} is_asleep={pose.effect == :snooze}/>
    <Limbs dancer={dancer} pose={pose} angle={angle} is_in_front={true}/>
  </g>
}

// A dancer's head and shoulders, as a badge.
pub view Portrait(dancer: Dancer) {
  <svg class="portrait" viewBox="-40 -86 80 88" aria-hidden="true">
    <Critter dancer={dancer} pose={Pose {}}/>
  </svg>
}

view Ear(dancer: Dancer, angle: F64, side: F64) {
  lean = side * angle.cos()

  <g transform="translate({14.0 * lean + 3.0 * angle.sin()} -56) rotate({14.0 * lean})">
    match dancer {
      :pip => {
        <path class="coat" d="M-11 4 L0 -19 L11 4Z"/>
        if angle.cos() > 0.0 { <path class="pink" d="M-5 0 L0 -11 L5 0Z"/> }
      }
      :bo => <circle class="coat" cy="-3" r="11.5"/>
      :luna => {
        <ellipse class="coat" cy="-10" rx="7.5" ry="19"/>
        if angle.cos() > 0.0 { <ellipse class="pink" cy="-12" rx="3" ry="11"/> }
      }
    }
  </g>
}

// The hands and the tail, which are drawn behind the body or in front of it.
view Limbs(dancer: Dancer, pose: Pose, angle: F64, is_in_front: Bool) {
  for side in [-1.0, 1.0] key side > 0.0 {
    round = angle + side * (1.45 - 1.25 * pose.hands_together)
    if (round.cos() > 0.0) == is_in_front {
      <circle
        class="limb"
        cx={30.0 * round.sin()}
        cy={-25.0 - 24.0 * pose.hands_up + 3.0 * pose.hands_together}
        r="6.5"
      />
    }
  }

  if (angle.cos() < 0.0) == is_in_front {
    <g transform="translate({(radius + 1.0) * (angle + pi).sin()} -18)">
      match dancer {
        :pip => {
          <path class="tail" d={curl}/>
          <path class="tail fur" d={curl}/>
        }
        :bo => <path
          class="spots"
          d="M-9 -20 h0.1 M8 -25 h0.1 M3 -11 h0.1"
          opacity={max(-angle.cos(), 0.0)}
        />
        :luna => <circle class="white" r="7.5"/>
      }
    </g>
  }
}

view Face(dancer: Dancer, angle: F64, is_asleep: Bool) {
  <OnBody angle={angle} y={-17.0} reach={15.0}><ellipse class="tummy" rx="14" ry="9"/></OnBody>
  for side in [-1.0, 1.0] key side > 0.0 {
    <OnBody angle={angle + 0.78 * side} y={-33.0} reach={24.0}>
      <ellipse class="pink" rx="5" ry="3.2"/>
    </OnBody>
    if dancer == :bo {
      if angle.cos() > 0.0 {
        <g transform="translate({14.7 * side * angle.cos() + 6.0 * angle.sin()} -59)">
          if not is_asleep { <circle fill="white" r="7.5"/> }
          <Eye is_shut={is_asleep}/>
        </g>
      }
    } else {
      <OnBody angle={angle + 0.42 * side} y={-42.0} reach={24.0}><Eye is_shut={is_asleep}/></OnBody>
    }
  }

  <OnBody angle={angle} y={-35.0} reach={23.0}>
    if dancer == :bo {
      <path class="drawn" d="M-11 -4 Q0 7 11 -4"/>
    } else {
      <path class="drawn" d="M-6 1 Q-3 5.5 0 0 Q3 5.5 6 1"/>
      <ellipse class="dark" cy="-1.5" rx="2.6" ry="1.9"/>
    }
  </OnBody>
}

view Eye(is_shut: Bool) {
  if is_shut {
    <path class="drawn" d="M-4 0 Q0 4 4 0"/>
  } else {
    <ellipse class="dark" rx="3.6" ry="4.4"/>
    <circle fill="white" cx="1.1" cy="-1.6" r="1.3"/>
  }
}

// Something that's painted on the body. It narrows as it nears the side, and then goes out of
// sight.
view OnBody(angle: F64, y: F64, reach: F64, children: view()) {
  if angle.cos() > 0.05 {
    <g transform="translate({reach * angle.sin()} {y}) scale({angle.cos().sqrt()} 1)">children()</g>
  }
}
