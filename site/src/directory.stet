// The list of streets, laid out as a barber's board. Solving a street paints its haircut.
import icons { Icon }
import storage
import ./art/haircuts { Portrait }
import ./art/lettering { Lettering }
import ./game
import ./journal
import ./notice { Notice }
import ./progress { Score }
import ./town { StreetNumber }

// A screen reader sees only the portraits that are drawn, but thousands would take seconds.
const most_drawn_at_once = 120

pub view Directory(on.close) {
  var begun = journal.begun(game.achieved)

  live other_tabs =
    storage.watch(journal.prefix, on.outside_change: @begun = journal.begun(game.achieved))
  live solved = game.achieved.best.size

  <Notice title="The barber's board" on.close={on.close()}>
    <p class="tally">
      "{@solved.with_noun("street", "streets")} solved. Each one paints a haircut, and par earns a star."
    </p>
    <div class="quarters">
      for i, quarter in town.quarters key i {
        first = 1 + town.quarters[..i].sum(earlier => earlier.designs.size)
        numbers = List.filled_by(quarter.designs.size, offset => first + offset)
        <section>
          <h3><Lettering text={quarter.name}/></h3>
          <Row numbers={numbers} begun={@begun} on.pick={on.close()}/>
        </section>
      }
      <Outskirts begun={@begun} on.pick={on.close()}/>
    </div>
  </Notice>
}

view Outskirts(begun: Set<Int>, on.pick) {
  var wanted: StreetNumber? = none

  live listed = game.achieved.seeded_to_list(begun)

  fn go() {
    game.go_to(@wanted else return)
    on.pick()
  }

  <section class="outskirts">
    <h3><Lettering text={town.outskirts}/></h3>
    rows = @listed.chunks(progress.row_size)
    if @listed.size <= most_drawn_at_once {
      for i, row in rows key i { <Row numbers={row} begun={begun} on.pick={on.pick()}/> }
    } else {
      for i, row in rows key i row_height 118 {
        <Row numbers={row} begun={begun} on.pick={on.pick()}/>
      }
    }
  </section>
  <form on.submit={go()}>
    <label>
      "Any street, from 1 to {town.last_street}" <input inputmode="numeric" value={edit @wanted}/>
    </label>
    <button class="tin bright" disabled={@wanted is none}>"Go"</button>
  </form>
}

view Row(numbers: [Int], begun: Set<Int>, on.pick) {
  <div class="heads">
    for number in numbers {
      <Entry number={number} is_begun={begun.has(number)} on.pick={on.pick()}/>
    }
  </div>
}

view Entry(number: Int, is_begun: Bool, on.pick) {
  live score = game.achieved.best.get(number)
  live sitter = haircuts.sitter_for(number)

  <a
    class="entry"
    class.solved={@score is not none}
    href="?street={number}"
    aria-label="Street {number}, {standing(@score, is_begun)}"
    aria-current={if game.screen == :street and game.place.id == :numbered(number) { "page" }}
    on.click={on.pick()}
  >
    <span class="picture backdrop-{number % 4}"><Portrait sitter={@sitter}/></span>
    <span class="numeral">"{number}"</span>
    if @score is some(score) and score.steps <= score.par {
      <span class="star"><Icon name={icons.star}/></span>
    }
    if is_begun { <span class="begun">"begun"</span> }
    <span class="cut">{@sitter.haircut.title}</span>
  </a>
}

fn standing(best: Score?, is_begun: Bool) -> Text {
  if is_begun { return "begun, not yet solved" }
  score = best else return "not yet solved"
  "solved in {score.steps} steps, par {score.par}"
}
