// The signboards beside the street: its name, and what has to be done in it.
import ./art/haircuts { Portrait }
import ./art/lettering { Lettering }
import ./art/shops { Thing }
import ./game

pub view NamePlate() {
  live sitter = haircuts.sitter_for(game.place.number)

  <div class="signboard name-plate">
    <div class="sitter backdrop-{game.place.number % 4}"><Portrait sitter={@sitter}/></div>
    <div class="words">
      <p class="address">"No. {game.place.number} · {game.place.quarter}"</p>
      <h2><Lettering text={game.place.name}/></h2>
      <p class="score">
        "{game.play.steps.with_noun("step", "steps")} · par {game.play.level.par()}"
      </p>
    </div>
  </div>
}

pub view Errands() {
  <div class="signboard errands">
    <p class="advice">{game.place.advice}</p>
    <ul aria-label="Stolen things">
      for shop in game.play.level.start.thieves.flat_map(thief => thief.sack) {
        is_returned = game.play.position().is_returned(shop)
        <li class="errand shop-{shop.name}" class.done={is_returned}>
          <svg viewBox="-30 -30 60 60" aria-hidden="true"><Thing shop={shop}/></svg>
          <span>"The {shop.keeper}'s {shop.thing} "</span>
          <strong>
            if is_returned { "home" } else { "stolen" }
          </strong>
        </li>
      }
    </ul>
  </div>
}
