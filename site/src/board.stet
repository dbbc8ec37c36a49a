// The street, and everyone in it.
import ./art/scenery { Scenery }
import ./art/shops { Door }
import ./figures { Figures }
import ./motion
import ./play { Play }
import ./point { center, square_size }
import ./street { Shop }

pub view Board(play: Play) {
  live ground = play.level.street
  live frame = "0 0 {@ground.width() * square_size} {@ground.height() * square_size}"

  <div class="board" style.--columns={@ground.width()} style.--rows={@ground.height()}>
    <svg viewBox={@frame} aria-hidden="true">
      <Scenery street={@ground}/>
      for shop in Shop.all {
        door = @ground.find(:door(shop)) else continue
        <g transform="translate({center(door).text()})">
          <Door shop={shop} is_returned={play.position().is_returned(shop)}/>
        </g>
      }
    </svg>
    // A layer of its own, so that the scenery isn't painted again for each frame.
    <svg class="moving" viewBox={@frame} aria-hidden="true">
      <Figures scene={motion.scene_at(play.positions, F64(play.steps))}/>
    </svg>
  </div>
}
