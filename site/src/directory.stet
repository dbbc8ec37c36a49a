// The list of streets, laid out as a barber's board. Solving a street paints its haircut.
import icons { Icon }
import storage
import widgets/dialog
import ./art/haircuts { Portrait }
import ./art/lettering { Lettering }
import ./gallery
import ./game
import ./journal
import ./notice { Notice }
import ./progress { Score }
import ./storage_keys
import ./town { StreetNumber }
import ./venue { StreetId }

// A screen reader sees only the portraits that are drawn, but thousands would take seconds.
const most_drawn_at_once = 120

pub view Directory(on.close) {
  var begun = journal.begun(game.achieved)

  live other_tabs = storage.watch(
    storage_keys.numbered_steps,
    on.outside_change: @begun = journal.begun(game.achieved),
  )
  live solved = game.achieved.best.size

  <Notice title="The barber's board" on.close={on.close()}>
    <p class="tally">
      "{@solved.with_noun("street", "streets")} solved. Each one paints a haircut, and par earns a star."
    </p>
    <div class="quarters">
      for i, quarter in town.quarters key i {
        first = 1 + town.quarters[..i].sum(earlier => earlier.designs.size)
        numbers = List.filled_by(quarter.designs.size, offset => first + offset)
        <section>
          <h3><Lettering text={quarter.name}/></h3>
          <Row numbers={numbers} begun={@begun} on.pick={on.close()}/>
        </section>
      }
      <PaintedStreets on.pick={on.close()}/>
      <Outskirts begun={@begun} on.pick={on.close()}/>
    </div>
  </Notice>
}

view Outskirts(begun: Set<Int>, on.pick) {
  var wanted: StreetNumber? = none

  live listed = game.achieved.seeded_to_list(begun)

  fn go() {
    game.go_to(@wanted else return)
    on.pick()
  }

  <section class="outskirts">
    <h3><Lettering text={town.outskirts}/></h3>
    rows = @listed.chunks(progress.row_size)
    if @listed.size <= most_drawn_at_once {
      for i, row in rows key i { <Row numbers={row} begun={begun} on.pick={on.pick()}/> }
    } else {
      for i, row in rows key i row_height 118 {
        <Row numbers={row} begun={begun} on.pick={on.pick()}/>
      }
    }
  </section>
  <form on.submit={go()}>
    <label>
      "Any street, from 1 to {town.last_street}" <input inputmode="numeric" value={edit @wanted}/>
    </label>
    <button class="tin bright" disabled={@wanted is none}>"Go"</button>
  </form>
}

view Row(numbers: [Int], begun: Set<Int>, on.pick) {
  <div class="heads">
    for number in numbers {
      <Entry number={number} is_begun={begun.has(number)} on.pick={on.pick()}/>
    }
  </div>
}

view Entry(number: Int, is_begun: Bool, on.pick) {
  <Tile
    id={:numbered(number)}
    name="Street {number}"
    best={game.achieved.best.get(number)}
    is_begun={is_begun}
    on.pick={on.pick()}
  >
    <span class="numeral">"{number}"</span>
    <span class="cut">{haircuts.sitter_for(number).haircut.title}</span>
  </Tile>
}

data Painted { key code: Text, name: Text, best: Score?, is_begun: Bool }

fn read_painted() -> List<Painted> {
  gallery.entries().map(((code, entry)) => {
    is_begun = entry.best is none and journal.is_past_start(:painted(code))
    Painted { code, name: entry.name, best: entry.best, is_begun }
  })
}

view PaintedStreets(on.pick) {
  var listed = read_painted()

  live other_tabs = storage.watch(storage_keys.painted, on.outside_change: @listed = read_painted())

  action remove(code: Text, name: Text) {
    skip if running

    detail = "Your steps and your best score in it go too. Its address will still open it."
    if await dialog.confirm(
      "Remove {name}?",
      detail: detail,
      accept: "Remove",
      is_destructive: true,
    ) {
      game.forget(code)
      @listed = read_painted()
    }
  }

  <section class="painted" tabindex="-1">
    <h3><Lettering text="Painted streets"/></h3>
    if @listed.is_empty() { <p>"Those that you share or step in will hang here."</p> }
    <ul>
      for street in @listed {
        <li>
          <Tile
            id={:painted(street.code)}
            name={street.name}
            best={street.best}
            is_begun={street.is_begun}
            on.pick={on.pick()}
          >
            <span class="street-name">{street.name}</span>
          </Tile>
          <button
            class="tin"
            aria-label="Remove {street.name}"
            on.click={remove(street.code, street.name)}
          >
            <Icon name={icons.trash_2}/>
          </button>
        </li>
      }
    </ul>
  </section>
}

view Tile(id: StreetId, name: Str, best: Score?, is_begun: Bool, children: view(), on.pick) {
  <a
    class="entry"
    class.solved={best is not none}
    href={id.address()}
    aria-label="{name}, {standing(best, is_begun)}"
    aria-current={if game.screen == :street and game.place.id == id { "page" }}
    on.click={on.pick()}
  >
    <span class="picture backdrop-{id.portrait() % 4}">
      <Portrait sitter={haircuts.sitter_for(id.portrait())}/>
    </span>
    if best is some(score) and score.steps <= score.par {
      <span class="star"><Icon name={icons.star}/></span>
    }
    if is_begun { <span class="begun">"begun"</span> }
    children()
  </a>
}

fn standing(best: Score?, is_begun: Bool) -> Text {
  if is_begun { return "begun, not yet solved" }
  score = best else return "not yet solved"
  "solved in {score.steps} steps, par {score.par}"
}
