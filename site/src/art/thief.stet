// A thief, with a sack on his back and a haircut that he's proud of.
import ../motion { ThiefPose }
import ./haircuts { Head, Sitter }
import ./shops { Thing }

const looks: List<Sitter> = [
  Sitter { haircut: :concorde, skin: "#8a4c2c", shirt: "var(--first-thief)" },
  Sitter {
    haircut: :soleil,
    skin: "#7d4526",
    shirt: "var(--second-thief)",
    flourish: :dark_glasses,
  },
]

// He crouches to one side under a sign, and makes himself smaller still before the elders.
pub view Runner(index: Int, pose: ThiefPose, crouch: F64, bow: F64) {
  live look = looks[index % looks.size]
  live swing = (pose.stride * 35.0).round()
  live size = 1.0 - 0.2 * crouch - 0.42 * bow
  live ducking = "translate({12.0 * crouch} {10.0 * crouch + 34.0 * bow}) scale({@size})"

  <g class="outfit-{index}" transform="{@ducking} scale({if pose.faces_left { -1 } else { 1 }} 1)">
    <g transform="translate(-2 20) rotate({22.0 - @swing})"><Leg cloth={@look.shirt}/></g>
    <g transform="translate(0 20) rotate({@swing - 24.0})"><Leg cloth={@look.shirt}/></g>
    <g class="outlined">
      if not pose.sack.is_empty() {
        <path d="M-2 -2C-20 -22 -44 -10 -42 10C-40 30 -10 28 -6 8Z" fill="#e0bd84"/>
      }
      <path class="shirt" d="M-6 -3H13Q18 12 15 27H-14Q-14 8 -6 -3Z" style.fill={@look.shirt}/>
    </g>
    for i, shop in pose.sack key shop {
      <g class="loot" transform="translate({-22 - i % 2 * 13} {12 - i * 12}) scale(0.6)">
        <Thing shop={shop}/>
      </g>
    }
    <path d="M10 5L19 13L27 5" fill="none" stroke="#1c1226" stroke-width="8"/>
    <path d="M10 5L19 13L27 5" fill="none" stroke={@look.skin} stroke-width="5"/>
    <g transform="translate(-17 -47) scale(0.48)"><Head sitter={@look}/></g>
  </g>
}

view Leg(cloth: Literal) {
  <path d="M0 0L2 10L-1 18" fill="none" stroke="#1c1226" stroke-width="12"/>
  <path d="M0 0L2 10L-1 18" fill="none" style.stroke={cloth} stroke-width="9"/>
  <path d="M-3 22H7" stroke="#1c1226" stroke-width="5"/>
}
