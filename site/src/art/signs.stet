// Hanging signs with painted hands, and the poles that some of them share.
import ../motion { SignPose }

pub view Bracket() {
  <path class="iron" d="M-44 38V-44H8M-44 -28Q-42 -42 -28 -44M0 -44V-20M-49 39H-39"/>
}

// The hand points right until the board is turned.
pub view HandBoard(pole: Int?) {
  <g class="outlined pole-{pole else 0}">
    <path class="enamel" d="M-36 -25H17L44 0L17 25H-36Z"/>
    <path class="pinstripe" d="M-32 -21H15.5L38 0L15.5 21H-32Z"/>
    <g class="hand">
      <path
        d="M-20 -9Q-12 -14 -2 -12L27 -8C32 -7 31 -1 26 -1L8 -3C13 -1 12 4 7 4C11 5 10 10 5 10C8 11 6 16 2 16H-8Q-16 15 -20 10Z"
        fill="#96562f"
      />
      <path d="M8 -3L3 -4M7 4H1M5 10H-2M-11 -6Q-3 -6 1 -1C3 4 -2 5 -5 2L-10 1" fill="none"/>
      <path d="M-29 -12H-19V13H-29Z" fill="#cf2c22"/>
      <path d="M-22 -12H-17V13H-22Z" fill="#fff"/>
    </g>
  </g>
}

pub view HangingSign(pose: SignPose) {
  <g
    class="sign"
    transform="translate({pose.at.shifted(-20.0 * pose.lift, -36.0 * pose.lift).text()}) scale({(1.0 - 0.3 * pose.lift).to_fixed(2)})"
  >
    <g class="swivel" transform="rotate({pose.degrees.to_fixed(0)})">
      <HandBoard pole={pose.pole}/>
    </g>
  </g>
}

// A length of painted bamboo joins the brackets of each pair.
pub view SharedPoles(signs: [SignPose]) {
  for i, sign in signs key i {
    pole = sign.pole else continue
    partner = signs[i + 1..].first_where(other => other.pole == pole) else continue
    bamboo = bamboo_between(sign, partner)
    <g class="shared-pole pole-{pole}">
      <path class="bamboo-shadow" d={bamboo}/>
      <path class="bamboo-edge" d={bamboo}/>
      <path class="bamboo" d={bamboo}/>
      <path class="bamboo-joints" d={bamboo}/>
    </g>
  }
}

fn bamboo_between(first: SignPose, second: SignPose) -> Text {
  "M{first.at.shifted(8.0, -44.0).text()}h-52L{second.at.shifted(-44.0, -44.0).text()}h52"
}
