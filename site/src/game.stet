// The game that's being played, and what the player can do in it.
import ./bookmark { Bookmark }
import ./change { Change }
import ./drawing
import ./grid { Direction }
import ./hint { Guidance, Hint }
import ./play { Play }
import ./preview
import ./rules { Move }
import ./setting { Setting }
import ./venue

// The page holds this street until it has read its address.
pub live first_venue = venue.numbered(1)

// This is none while the game is put away.
var setting: Setting? = :street(@first_venue)
pub var play = Play(@first_venue.level.layout())

// The guardian that the player is leading.
pub var chosen = 0

// A hint lasts until the player does something. Its route is kept, so that the next one agrees.
pub var shown_hint: Hint? = none
pub var guidance = Guidance {}

// This is none unless a street is being played.
pub live street_id = @setting?.street_id()

pub live outcome = @play.outcome()
pub live can_run = @play.offered_run() is not none

pub live must_switch = @outcome == :underway
  and not rules.allowed_steps(@play.layout.street, @play.position())
    .any(it => it.guardian == @chosen)

pub fn open(setting: Setting) {
  @setting = setting
  begin(setting.resume())
}

// It goes back to its start, so that no dance goes on behind another screen.
pub fn put_away() {
  @setting = none
  begin(Play(@play.layout))
}

fn begin(take play: Play) {
  @play = play
  choose(if @play.steps == 0 { 0 } else { @play.moves[@play.steps - 1].guardian })
  @guidance = Guidance {}
  drawing.follow(@play, :opened)
}

fn draw_and_keep(change: Change) {
  clear_marks()
  drawing.follow(@play, change)
  if @setting is some(setting) {
    if @play.is_solved() { setting.keep_win(change, @play.moves) }
    setting.keep_steps(change, id => Bookmark(id, @play))
  }
}

fn clear_marks() {
  preview.clear()
  @shown_hint = none
}

pub fn choose(guardian: Int) {
  @chosen = guardian
  clear_marks()
}

pub fn choose_next() { choose((@chosen + 1) % @play.position().guardians.size) }

pub fn step(direction: Direction) {
  if @play.step(Move { guardian: @chosen, direction }) { draw_and_keep(:stepped) }
}

pub fn let_run() {
  taken = @play.steps
  if @play.let_run() { draw_and_keep(:ran(taken)) }
}

pub fn undo() { go_back(1) }

fn go_back(steps: Int) {
  if @play.steps == 0 { return }
  for _ in 0..steps { @play.undo() }
  choose(@play.moves[@play.steps].guardian)
  draw_and_keep(:went_back)
}

pub fn redo() {
  if not @play.can_redo() { return }
  choose(@play.moves[@play.steps].guardian)
  @play.redo()
  draw_and_keep(:redone)
}

pub fn restart() {
  choose(0)
  if @play.steps == 0 { return }
  @play.restart()
  draw_and_keep(:went_back)
}

pub fn ask_for_hint() {
  // A hint may fall back on a street's solution, and a draft may have none.
  some(:street(venue)) = @setting else return
  if @outcome == :solved { return }
  @guidance = hint.guide(venue.level, @play, @guidance.route)
  found = hint.along(@play, @guidance.route.moves)
  if found is some(:step(move)) { choose(move.guardian) }
  @shown_hint = found
}

pub fn go_back_as_hinted() {
  some(:go_back(steps)) = @shown_hint else return
  go_back(steps)
  ask_for_hint()
}
