// Replays a solved street as a dance.
import ./choreography
import ./drawing
import ./game
import ./navigation
import ./point { Point }

const turns_a_second = 2.6
const longest_seconds = 14.0

var clock: F64? = none
var encores = 0

// A street that was solved when it was opened shows the dance's end, until there's an encore.
pub live is_performed = drawing.has_advanced or @encores > 0

live end = choreography.end_time(game.play.positions)

// How far the dance has gone, in turns, or none if there's no dance to show.
pub live time: F64? = if not drawing.shows_home {
  none
} else if @is_performed {
  @clock
} else {
  @end
}

pub fn encore() { @encores += 1 }

// One solved street may follow straight after another.
task forget_encores {
  restart on navigation.openings

  @encores = 0
}

// A small screen has to scroll to the run's button, and to those that follow a solved street, of
// which one takes the focus.
task keep_in_sight {
  run while game.outcome == :solved
  restart on drawing.shows_home, @encores

  Window.scroll_into_view("street")
}

task perform {
  restart on drawing.shows_home, @is_performed, @encores

  @clock = none
  if not drawing.shows_home {
    @encores = 0
    return
  }

  if not @is_performed { return }
  if @encores == 0 { await sleep(600ms) }

  // Someone who has asked for less motion sees the finished ribbons, unless they ask for the dance.
  if @encores > 0 or not drawing.prefers_stillness() { await run_clock_to(@end) }
  @clock = @end
}

fn run_clock_to(end: F64) {
  pace = max(turns_a_second, end / longest_seconds)
  began = await Window.next_frame()
  loop {
    now = await Window.next_frame()
    reached = choreography.start_time + (now - began) / 1000.0 * pace
    if reached >= end { return }
    @clock = reached
  }
}

fn path_through(points: [Point]) -> Text { "M{points.map(it => it.text()).join("L")}" }

pub view Ribbons() {
  reached = @time else return

  for thief in 0..game.play.position().thieves.size {
    <path
      class="footprints"
      d={path_through(choreography.footprints(game.play.positions, thief, reached))}
    />
  }
  for i, guardian in game.play.position().guardians key i {
    line = path_through(choreography.ribbon(game.play.positions, i, reached))
    // The bristles lie along a slant, so the stroke swells and thins as it curves.
    <g class="ribbon spin-{guardian.spin.name}">
      for bristle in 0..6 {
        <path
          class="bristle-{bristle}"
          d={line}
          transform="translate({2 * bristle} {-2 * bristle})"
        />
      }
    </g>
  }
}
