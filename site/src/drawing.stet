// The drawing's clock. It chases the game, so that no input waits for an animation, and the words
// and sounds that have to keep time with it are cued from here.
import ./change { Change }
import ./play { Play }

const turns_a_second = 2.2

// The turn that the drawing has reached. At 2.5, the third is half over.
pub var time = 0.0

// Where the game stands, and whether a step, a run or a Redo led there.
var steps = 0
var is_solved = false
pub var has_advanced = false

// The turn at which the player let the thieves run, until they take another step.
var let_run_at: Int? = none

// The drawing hurries as far as `hurry_to`. Any turns after that are a run's, and go at the pace of
// a step, so that all of it is seen.
type Pace = resting | hurrying | running

live hurry_to = if @is_solved { @let_run_at else @steps } else { @steps }

live pace: Pace = if @time == F64(@steps) {
  :resting
} else if F64(@hurry_to) <= @time < F64(@steps) {
  :running
} else {
  :hurrying
}

// This cues "All home!", and the dance.
pub live shows_home = @is_solved and @pace == :resting

// This cues a turn's sounds. It's the latest turn, except that a run's come as they're drawn.
pub live sounding_turn: Int? = if @has_advanced {
  min(@time.floor().to_int_clamped(@hurry_to, @steps) + 1, @steps)
} else {
  none
}

pub fn follow(play: Play, change: Change) {
  @steps = play.steps
  @is_solved = play.is_solved()
  @has_advanced = change.takes_steps() or change == :redone
  match change {
    :opened => {
      @let_run_at = none
      @time = F64(@steps)
    }
    :stepped => {
      @let_run_at = none
      draw_again_from(@steps - 1)
    }
    :ran(from) => {
      @let_run_at = from
      draw_again_from(from)
    }
    :redone | :went_back => {}
  }
}

// An undo may still be rewinding through turns that have just been replaced.
fn draw_again_from(turn: Int) { @time = min(@time, F64(turn)) }

pub fn prefers_stillness() -> Bool { Window.matches_media("(prefers-reduced-motion: reduce)") }

task keep_time {
  restart on @pace

  match @pace {
    :resting => {}
    :hurrying => await hurry()
    :running => await show_run()
  }
}

fn hurry() {
  var last_frame = await Window.next_frame()
  loop {
    now = await Window.next_frame()
    target = F64(@hurry_to)
    gap = target - @time

    // The further behind the drawing is, the faster it goes.
    reach = (now - last_frame) / 1000.0 * turns_a_second * max(1.0, 2.0 * gap.abs() - 1.0)
    last_frame = now
    has_arrived = gap.abs() <= reach or prefers_stillness()
    @time = if has_arrived { target } else { @time + gap.clamp(-reach, reach) }
  }
}

// With reduced motion, the thieves go a square at a time.
fn show_run() {
  from = @time
  began = await Window.next_frame()
  loop {
    now = await Window.next_frame()
    reached = min(from + (now - began) / 1000.0 * turns_a_second, F64(@steps))
    @time = if prefers_stillness() { reached.floor() } else { reached }
  }
}
