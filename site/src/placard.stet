// The signboards beside the street: its name, and what has to be done in it.
import icons { Icon }
import ./art/haircuts { Portrait }
import ./art/lettering { Lettering }
import ./art/shops { Thing }
import ./dance
import ./drawing
import ./forecast { thief_names }
import ./game
import ./motion
import ./navigation
import ./venue { Venue }

pub view NamePlate(venue: Venue) {
  live par = if venue.has_painters_par { "painter's par" } else { "par" }

  <Plate portrait={venue.id.portrait()} district={venue.district} name={venue.name}>
    "{game.play.steps.with_noun("step", "steps")} · {@par} {venue.level.par()}"
  </Plate>
}

pub view Plate(portrait: Int, district: Str, name: Str, children: view()) {
  <div class="signboard name-plate">
    <div class="sitter backdrop-{portrait % 4}">
      <Portrait sitter={haircuts.sitter_for(portrait)}/>
    </div>
    <div class="words">
      <p class="address">{district}</p>
      <h2><Lettering text={name}/></h2>
      <p class="score">children()</p>
    </div>
  </div>
}

pub view Errands(advice: Str) {
  // A thing is home once it's drawn so, but going back doesn't wait for the drawing.
  live seen_time = min(drawing.time, F64(game.play.steps))
  live seen_sacks = motion.poses_at(game.play.positions, @seen_time).thieves.map(pose => pose.sack)

  <div class="signboard errands">
    <p class="advice">{advice}</p>
    <ul aria-label="Stolen things">
      for shop in game.play.layout.start.thieves.flat_map(thief => thief.sack) {
        carrier = @seen_sacks.find_where(sack => sack.has(shop))
        <li class="errand shop-{shop.name}" class.done={carrier is none}>
          <svg viewBox="-30 -30 60 60" aria-hidden="true"><Thing shop={shop}/></svg>
          <span>
            "The {shop.keeper}'s {shop.thing} "
            if @seen_sacks.size > 1 and carrier is some(thief) {
              <span class="carrier">"carried by {thief_names[thief]} "</span>
            }
          </span>
          <strong>
            if carrier is none { "home" } else { "stolen" }
          </strong>
        </li>
      }
    </ul>
  </div>
}

pub view Applause(venue: Venue) {
  live extra = game.play.steps - venue.level.par()

  <Cheer>
    <p class="verdict">
      if @extra > 0 {
        "There is a way that's {@extra.with_noun("step", "steps")} shorter."
      } else if @extra < 0 {
        "You beat the painter by {(-@extra).with_noun("step", "steps")}!"
      } else if venue.has_painters_par {
        "You matched the painter."
      } else {
        "Not one step wasted."
      }
    </p>
    <div class="onward">
      <button class="tin" on.click={dance.encore()}>
        <Icon name={icons.rotate_cw}/>"Dance again"
      </button>
      <button class="tin bright" autofocus on.click={navigation.go_on_from(venue.id)}>
        "Next street"<Icon name={icons.arrow_right}/>
      </button>
    </div>
  </Cheer>
}

pub view Cheer(children: view()) {
  <div class="signboard applause">
    <h3><Lettering text="All home!"/></h3>
    children()
  </div>
}
