// A Zangbeto: tier upon tier of dyed raffia, always whirling.
import ../grid { Spin }

// The tiers are listed from the ground up, so that each hangs over the one below.
data Tier { hem: F64, radius: F64 }

const tiers: List<Tier> = [
  Tier { hem: 27.0, radius: 47.0 },
  Tier { hem: 7.0, radius: 43.0 },
  Tier { hem: -12.0, radius: 38.0 },
  Tier { hem: -30.0, radius: 31.0 },
  Tier { hem: -48.0, radius: 22.0 },
]

// Where a strand starts and ends. `across` goes from -1 at the left edge to 1 at the right.
fn Tier.root(self, across: F64) -> Text {
  "{(across * (@radius * 1.4 - 26.0)).to_fixed(1)} {@hem - 28.0}"
}

fn Tier.tip(self, across: F64, shortened: F64) -> Text {
  sag = @radius * 0.33 * (1.0 - across * across).sqrt()
  "{(across * @radius).to_fixed(1)} {(@hem + sag - shortened).to_fixed(1)}"
}

fn spread(count: Int) -> List<F64> {
  List.filled_by(count + 1, i => F64(2 * i - count) / F64(count))
}

fn Tier.outline(self) -> Text {
  var path = "M{@root(-1.0)}"
  for i, across in spread(46) { path.add("L{@tip(across, F64(i % 2 * (4 + i * i % 7)))}") }
  "{path}L{@root(1.0)}Z"
}

fn Tier.strands(self) -> Text {
  spread(17).map(across => "M{@root(across * 0.9)}L{@tip(across * 0.9, 5.0)}").join("")
}

// Dashes that travel along this arc read as strands going round.
fn Tier.sheen(self) -> Text {
  reach = @radius - 7.0
  "M{-reach} {@hem - 9.0}Q0 {@hem - 10.0 + @radius * 0.5} {reach} {@hem - 9.0}"
}

pub view Zangbeto(spin: Spin) {
  <g class="zangbeto spin-{spin.name}">
    <ellipse class="shadow" cy="33" rx="46" ry="14"/>
    <g class="raffia">
      for i, tier in tiers key i {
        <path class="outlined tier tier-{i}" d={tier.outline()}/>
        <path class="strands" d={tier.strands()}/>
        <path class="sheen" d={tier.sheen()}/>
      }
      <path class="outlined tier" d="M-5 -76Q-7 -88 0 -91Q7 -88 5 -76Z"/>
      <rect class="outlined tier tier-3" x="-7" y="-78" width="14" height="7" rx="3"/>
    </g>
    <path class="wind" d="M-50 8A55 20 0 1 0 50 8"/>
    <g transform="translate(-34 34)"><SpinMark spin={spin}/></g>
  </g>
}

pub view SpinMark(spin: Spin) {
  <g class="spin-mark" transform="scale({spin.quarters} 1)">
    <circle r="14"/>
    <path d="M5.5 5.5A7.5 7.5 0 1 1 6.5 -3.5M8 -8.5L7.5 -2.5L1.5 -3"/>
  </g>
}
