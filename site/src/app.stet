import ./art/haircuts { Portrait }
import ./art/lettering { Lettering }

view Page() {
  <div class="page">
    <header class="masthead">
      <h1><Lettering text="Every Sign Points Home"/></h1>
    </header>
    <Frieze/>
  </div>
}

// A barber's row of heads along the foot of the page.
view Frieze() {
  <div class="frieze">
    for street in 1..=12 {
      <div class="backdrop-{street % 4}"><Portrait sitter={haircuts.sitter_for(street)}/></div>
    }
  </div>
}
