// What is about to happen, and the marks that show it.
import ./arrows
import ./art/zangbeto { SpinMark }
import ./forecast { Forecast }
import ./game
import ./grid { Square }
import ./point { center }
import ./preview
import ./rules { Move }
import ./street { Position }

pub live outlook = forecast.outlook(game.play.layout.street, game.play.position())
live previewed = after_previewed_step()

// The position that the thieves' arrows and trails are drawn from.
live foreseen = @previewed else @outlook
pub live forecasts = forecast.foretell(game.play.layout.street, @foreseen)

fn after_previewed_step() -> Position? {
  move = Move { guardian: game.chosen, direction: try preview.direction }
  rules.after_guardian(game.play.layout.street, game.play.position(), move)
}

pub view Trails() {
  for i, thief in @foreseen.thieves key i {
    squares = forecast.trail(game.play.layout.street, @foreseen, thief)
    <path class="trail runner-{i}" d={dotted_line(squares)}/>
  }
}

// Each stretch is its own line, so the dots coincide where he comes back the same way.
fn dotted_line(squares: [Square]) -> Text {
  var path = ""
  for i in 1..squares.size {
    path.add("M{center(squares[i - 1]).text()}L{center(squares[i]).text()}")
  }

  path
}

pub view NextSteps() {
  for i, next in @forecasts key i {
    edge = arrows.by_thief(@forecasts, i) else continue
    <g class="next-step" transform="translate({edge.text()})"><StepArrow thief={i} next={next}/></g>
  }
}

pub view StepArrow(thief: Int, next: Forecast) {
  (:run(way) | :turn_back(way)) = next.intent else return

  <g
    class="outlined arrow runner-{thief}"
    class.escaping={next.escapes}
    transform="rotate({90 * Int(way)})"
  >
    if next.intent is :run(_) {
      <path class="onward" d="M0 -19L17 1H7L6 16H-6L-7 1H-17Z"/>
    } else {
      <path
        class="about-turn"
        d="M-17 16V-2A14 14 0 0 1 11 -2V3H19L7 17L-5 3H3V-2A6 6 0 0 0 -9 -2V16Z"
      />
    }
  </g>
}

// Marks each sign that the previewed step would swing.
pub view Gusts() {
  live now = game.play.position()

  halfway = @previewed else return

  for i, sign in @now.signs key i {
    if halfway.signs[i] == sign { continue }
    spin = @now.guardians[game.chosen].spin
    <g
      class="gust spin-{spin.name}"
      transform="translate({center(sign.at).shifted(34.0, -34.0).text()})"
    >
      <SpinMark spin={spin}/>
    </g>
  }
}
