// The street, and everyone in it.
import ./art/scenery { Scenery }
import ./art/shops { Door }
import ./choreography
import ./dance { Ribbons }
import ./drawing
import ./figures { Figures }
import ./footholds { Footholds }
import ./game
import ./motion
import ./omens { Gusts, NextSteps, Trails }
import ./point { center, square_size }
import ./street { Shop }

pub view Board() {
  live ground = game.play.layout.street
  live frame = "0 0 {@ground.width() * square_size} {@ground.height() * square_size}"
  live doors = Shop.all.filter_map(shop => (shop, try @ground.find(:door(shop))))
  live elders = center(@ground.find(:elders) else panic("a level has elders"))
  live scene = match dance.time {
    some(time) => choreography.scene_at(game.play.positions, time)
    none => motion.scene_at(game.play.positions, drawing.time)
  }

  <div
    id="street"
    class="board"
    class.dancing={dance.time is not none}
    role="group"
    aria-label="The street"
    style.--columns={@ground.width()}
    style.--rows={@ground.height()}
  >
    <svg class="still" viewBox={@frame} aria-hidden="true"><Scenery street={@ground}/></svg>
    // What moves has a layer of its own, so that the scenery isn't painted again for each frame.
    <svg class="moving" viewBox={@frame} aria-hidden="true">
      for (shop, door) in @doors key shop {
        <g transform="translate({center(door).text()})">
          <Door
            key={game.street_id}
            shop={shop}
            is_returned={not @scene.thieves.any(thief => thief.sack.has(shop))}
          />
        </g>
      }
      if game.outcome == :underway {
        <Trails/>
        <ellipse
          class="halo"
          cy="28"
          rx="53"
          ry="23"
          transform="translate({@scene.guardians[game.chosen].at.text()})"
        />
      }
      <Ribbons/>
      <Figures scene={@scene} elders={@elders}/>
    </svg>
    if game.outcome == :underway {
      <Footholds/>
      <svg class="moving" viewBox={@frame} aria-hidden="true"><Gusts/><NextSteps/></svg>
    }
  </div>
}
