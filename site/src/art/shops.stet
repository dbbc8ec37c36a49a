// The shops, their doors, and the things that were stolen from them.
import ../street { Shop }
import ./haircuts { Head }
import ./lettering { PaintedWord }

table trade(shop: Shop) -> Str {
  :barber => "Coiffeur"
  :tailor => "Tailleur"
  :phones => "Dr GSM"
  :studio => "Photo"
}

pub view ShopFront(shop: Shop) {
  <g class="shop-{shop.name}">
    <rect class="outlined wall" x="-48" y="-30" width="96" height="78" rx="2"/>
    <rect class="outlined" x="-41" y="-12" width="82" height="54" rx="3" fill="#fff3d6"/>
    if shop == :barber {
      <g transform="translate(-41 -7) scale(0.47)"><Head sitter={haircuts.sitter_for(1)}/></g>
      <g transform="translate(41 -7) scale(-0.47 0.47)"><Head sitter={haircuts.sitter_for(8)}/></g>
    } else {
      <path class="rays" d="M-35 15h9M26 15h9M-33 -3l8 5M33 -3l-8 5M-33 33l8 -5M33 33l-8 -5"/>
      <g transform="translate(0 15) scale(1.05)"><Thing shop={shop}/></g>
    }
    <g class="fascia" transform="rotate(-2)">
      <rect class="outlined" x="-50" y="-47" width="100" height="30" rx="3"/>
      <PaintedWord text={trade(shop)} y={-32.5} width={86.0} height={16.0}/>
    </g>
  </g>
}

// A mat that shows what's missing, and is lit once that has come back.
pub view Door(shop: Shop, is_returned: Bool) {
  // A thing that was already home when its street was opened doesn't land again.
  var was_missed = not is_returned

  task notice_loss {
    run while not is_returned

    @was_missed = true
  }

  <g class="door shop-{shop.name}" class.returned={is_returned} class.missed={@was_missed}>
    <rect class="mat" x="-39" y="-39" width="78" height="78" rx="14"/>
    <g class="missing"><Thing shop={shop}/></g>
    if is_returned {
      <circle class="burst" r="44"/>
      <circle class="outlined" cx="31" cy="-31" r="12" fill="#0f8253"/>
      <path class="tick" d="M25 -31l4 5l8 -10"/>
    }
  </g>
}

// Each thing fits in a circle of radius 24.
pub view Thing(shop: Shop) {
  <g class="outlined thing">
    match shop {
      :barber => <g transform="rotate(28)">
        <path d="M-11 -21H11V-11H-11Z" fill="#e4ebf5"/>
        <path d="M-6.5 -21v6M-2 -21v6M2 -21v6M6.5 -21v6"/>
        <path d="M-11 -11H11Q7 0 8 14Q0 27 -8 14Q-7 0 -11 -11Z" fill="#e23b2e"/>
        <rect x="-2.5" y="-3" width="5" height="11" rx="2.5" fill="#fff3d6"/>
      </g>
      :tailor => <g transform="rotate(-10)">
        <path d="M-19 -14H19V16Q10 12 0 16T-19 16Z" fill="#ffc928"/>
        <circle cx="-2" cy="-4" r="5.5" fill="#14935f"/>
        <circle cx="11" cy="5" r="5" fill="#e23b2e"/>
        <circle cx="-3" cy="9" r="2.5" fill="#e23b2e"/>
        <rect x="-21" y="-17" width="11" height="35" rx="5" fill="#14935f"/>
      </g>
      :phones => <g transform="rotate(-14)">
        <path d="M6 -18v-6" stroke-width="4"/>
        <rect x="-12" y="-18" width="24" height="39" rx="5" fill="#2f7fe0"/>
        <rect x="-8" y="-13" width="16" height="13" rx="1" fill="#c8f5c0"/>
        <path
          d="M-7 6h2m4 0h2m4 0h2M-7 11h2m4 0h2m4 0h2M-7 16h2m4 0h2m4 0h2"
          stroke="#fff"
          stroke-width="2.4"
        />
      </g>
      :studio => <g transform="rotate(8)">
        <path d="M-20 -9H-9L-6 -15H6L9 -9H20V15H-20Z" fill="#9a62e0"/>
        <circle cy="2" r="10" fill="#fff3d6"/>
        <circle cy="2" r="5" fill="#1c1226"/>
        <rect x="12" y="-6" width="5" height="4" fill="#ffc928"/>
      </g>
    }
  </g>
}
