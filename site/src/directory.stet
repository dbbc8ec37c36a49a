// The list of streets, laid out as a barber's board. Solving a street paints its haircut.
import icons { Icon }
import widgets/dialog
import ./art/haircuts { Portrait }
import ./art/lettering { Lettering }
import ./game
import ./ledger
import ./navigation
import ./notice { Notice }
import ./progress { Score }
import ./town { StreetNumber }
import ./venue { StreetId }

// A screen reader sees only the portraits that are drawn, but thousands would take seconds.
const most_drawn_at_once = 120

pub view Directory(on.close) {
  live standings = ledger.standings()
  live solved = ledger.achieved.best.size

  <Notice title="The barber's board" on.close={on.close()}>
    <p class="tally">
      "{@solved.with_noun("street", "streets")} solved. Each one paints a haircut, and par earns a star."
    </p>
    <div class="quarters">
      for i, quarter in town.quarters key i {
        first = 1 + town.quarters[..i].sum(earlier => earlier.designs.size)
        numbers = List.filled_by(quarter.designs.size, offset => first + offset)
        <section>
          <h3><Lettering text={quarter.name}/></h3>
          <Row numbers={numbers} standings={@standings} on.pick={on.close()}/>
        </section>
      }
      <PaintedStreets standings={@standings} on.pick={on.close()}/>
      <Outskirts standings={@standings} on.pick={on.close()}/>
    </div>
  </Notice>
}

view Outskirts(standings: ledger.standings, on.pick) {
  var wanted: StreetNumber? = none

  fn go() {
    navigation.go_to(@wanted else return)
    on.pick()
  }

  <section class="outskirts">
    <h3><Lettering text={town.outskirts}/></h3>
    rows = standings.seeded.chunks(progress.row_size)
    if standings.seeded.size <= most_drawn_at_once {
      for i, row in rows key i {
        <Row numbers={row} standings={standings} on.pick={on.pick()}/>
      }
    } else {
      for i, row in rows key i row_height 118 {
        <Row numbers={row} standings={standings} on.pick={on.pick()}/>
      }
    }
  </section>
  <form on.submit={go()}>
    <label>
      "Any street, from 1 to {town.last_street}" <input inputmode="numeric" value={edit @wanted}/>
    </label>
    <button class="tin bright" disabled={@wanted is none}>"Go"</button>
  </form>
}

view Row(numbers: [Int], standings: ledger.standings, on.pick) {
  <div class="heads">
    for number in numbers {
      <Tile id={:numbered(number)} name="Street {number}" standings={standings} on.pick={on.pick()}>
        <span class="numeral">"{number}"</span>
        <span class="cut">{haircuts.sitter_for(number).haircut.title}</span>
      </Tile>
    }
  </div>
}

view PaintedStreets(standings: ledger.standings, on.pick) {
  action remove(code: Text, name: Text) {
    skip if running

    detail = "Your steps and your best score in it go too. Its address will still open it."
    if await dialog.confirm(
      "Remove {name}?",
      detail: detail,
      accept: "Remove",
      is_destructive: true,
    ) {
      standings.remove(code)
      navigation.read_back(:painted(code))
    }
  }

  <section class="painted" tabindex="-1">
    <h3><Lettering text="Painted streets"/></h3>
    if standings.painted.is_empty() { <p>"Those that you share or step in will hang here."</p> }
    <ul>
      for (code, name) in standings.painted key code {
        <li>
          <Tile id={:painted(code)} name={name} standings={standings} on.pick={on.pick()}>
            <span class="street-name">{name}</span>
          </Tile>
          <button class="tin" aria-label="Remove {name}" on.click={remove(code, name)}>
            <Icon name={icons.trash_2}/>
          </button>
        </li>
      }
    </ul>
  </section>
}

view Tile(id: StreetId, name: Str, standings: ledger.standings, children: view(), on.pick) {
  (best, is_begun) = (standings.best(id), standings.is_begun(id))

  <a
    class="entry"
    class.solved={best is not none}
    href={id.address()}
    aria-label="{name}, {in_words(best, is_begun)}"
    aria-current={if game.street_id == id { "page" }}
    on.click={on.pick()}
  >
    <span class="picture backdrop-{id.portrait() % 4}">
      <Portrait sitter={haircuts.sitter_for(id.portrait())}/>
    </span>
    if best is some(score) and score.steps <= score.par {
      <span class="star"><Icon name={icons.star}/></span>
    }
    if is_begun { <span class="begun">"begun"</span> }
    children()
  </a>
}

fn in_words(best: Score?, is_begun: Bool) -> Text {
  if is_begun { return "begun, not yet solved" }
  score = best else return "not yet solved"
  "solved in {score.steps} steps, par {score.par}"
}
