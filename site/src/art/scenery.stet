// The parts of a street that stay still. Each is drawn around the center of its square.
import ../grid { Square }
import ../point { center }
import ../street { Street }
import ./lettering { PaintedWord }
import ./shops { ShopFront }

pub view Scenery(street: Street) {
  for i, square in street.squares() key i {
    // Neighbors differ, and a street looks the same every time.
    variety = square.column * 3 + square.row * 7 + square.column * square.row
    <g transform="translate({center(square).text()})">
      match street.ground(square) {
        :road | :door(_) => <Road square={square} variety={variety}/>
        :house => <House variety={variety}/>
        :tree => <Tree/>
        :water => <Water variety={variety}/>
        :shop(shop) => <ShopFront shop={shop}/>
        :elders => <Elders/>
        :way_out => <WayOut degrees={outward_degrees(street, square)}/>
      }
    </g>
  }
}

fn outward_degrees(street: Street, square: Square) -> Int {
  if square.row == 0 { return 270 }
  if square.row == street.height() - 1 { return 90 }
  if square.column == 0 { 180 } else { 0 }
}

view Road(square: Square, variety: Int) {
  <rect
    class="road"
    class.odd={(square.column + square.row) % 2 == 1}
    x="-50"
    y="-50"
    width="100"
    height="100"
  />
  <path
    class="ruts"
    transform="rotate({variety % 2 * 180 + variety % 5 * 3})"
    d="M-36 -27q18 -5 40 -2M-26 -19q10 -3 20 -2M6 29q14 3 29 -1M27 -8h1M-29 22h1"
  />
}

view House(variety: Int) {
  <g class="house house-{variety % 5}" class.lit={variety % 3 == 0}>
    <rect class="plaster" x="-47" y="-14" width="94" height="62"/>
    <path
      class="roof"
      d={if variety % 2 == 0 { "M-50 -8L-38 -45H38L50 -8Z" } else { "M-50 -8L-47 -38H47L50 -8Z" }}
    />
    <path
      class="ridges"
      d="M-36 -12l3 -22M-24 -12l2 -22M-12 -12l1 -22M0 -12v-22M12 -12l-1 -22M24 -12l-2 -22M36 -12l-3 -22"
    />
    <g transform="scale({if variety % 4 < 2 { 1 } else { -1 }} 1)">
      <path class="doorway" d="M-33 48V16a11 11 0 0 1 22 0V48Z"/>
      <path class="window" d="M7 30V13q13 -12 26 0V30ZM20 7V30M7 19H33"/>
    </g>
  </g>
}

view Tree() {
  <g class="outlined">
    <path d="M-9 46Q-3 30 -6 10H7Q4 30 11 46Z" fill="#4a2c2a"/>
    <path
      d="M-30 20C-52 18 -52 -12 -35 -16C-38 -42 -10 -50 2 -40C20 -52 42 -34 36 -16C54 -8 48 20 30 20Q16 32 0 23Q-18 32 -30 20Z"
      fill="#14523f"
    />
  </g>
  <path
    class="leaves"
    d="M-26 -20q5 -12 17 -12M8 -29q12 -4 18 7M-36 2q3 -7 10 -8M-10 -6q9 -9 20 -3M20 6q8 0 13 -7"
  />
  <path class="mangoes" d="M-19 8v3M6 9v3M23 -12v3M-4 -21v3"/>
}

view Water(variety: Int) {
  <rect class="water" x="-50" y="-50" width="100" height="100"/>
  <path
    class="ripples"
    transform="translate({variety % 3 * 6 - 6} {variety % 4 * 5 - 8})"
    d="M-34 -22q7 7 14 0q7 7 14 0M4 2q7 7 14 0q7 7 14 0M-26 26q7 7 14 0"
  />
}

// The road runs off into the dark, between red and white posts.
view WayOut(degrees: Int) {
  <g transform="rotate({degrees})">
    <rect class="road" x="-50" y="-50" width="100" height="100"/>
    for band in 0..5 {
      <path class="dusk" d="M{band * 19 - 46} -50q9 12 0 25t0 25t0 25t0 25H50V-50Z"/>
    }
    <path class="barrier" d="M-46 -45H46M-46 45H46"/>
    <path class="barrier stripes" d="M-46 -45H46M-46 45H46"/>
  </g>
  <g class="sortie"><PaintedWord text="Sortie" y={0.0} width={68.0} height={15.0}/></g>
}

pub view Elders() {
  <rect x="-50" y="-50" width="100" height="100" fill="#f3c45e"/>
  <rect class="weave" x="-45" y="-45" width="90" height="90"/>
  <g class="outlined">
    <path d="M0 -30V10"/>
    <path
      d="M-42 -24Q0 -68 42 -24q-7 8 -14 0q-7 8 -14 0q-7 8 -14 0q-7 8 -14 0q-7 8 -14 0q-7 8 -14 0Z"
      fill="#cf2c22"
    />
    <path d="M0 -46Q-12 -38 -14 -24q7 8 14 0q7 8 14 0Q12 -38 0 -46Z" fill="#fff3d6"/>
  </g>
  <g transform="translate(-28 10) scale(0.9)"><Elder robe="#1f6fd0" cap="#fff3d6"/></g>
  <g transform="translate(28 10) scale(-0.9 0.9)"><Elder robe="#14935f" cap="#6b46c1"/></g>
  <g transform="translate(0 11)"><Elder robe="#fffaf0" cap="#1f6fd0"/></g>
}

view Elder(robe: Literal, cap: Literal) {
  <g class="outlined elder">
    <path d="M-19 33Q-21 4 -7 1H7Q21 4 19 33Z" fill={robe}/>
    <ellipse cy="-8" rx="9" ry="11" fill="#7d4526"/>
    <path d="M-8 -3Q0 1 8 -3Q6 9 0 9T-8 -3Z" fill="#e6e2e0"/>
    <path d="M-9 -13L-9 -23Q4 -28 14 -19L9 -13Z" fill={cap}/>
    <path d="M-5 -8h2M3 -8h2M-11 17q11 9 22 0" fill="none"/>
  </g>
}
