// The game that's being played, and what the player can do in it.
import router
import ./change { Change }
import ./drawing
import ./grid { Direction }
import ./hint { Guidance, Hint }
import ./journal
import ./ledger
import ./play { Play }
import ./preview
import ./rules { Move }
import ./setting { Setting }
import ./town { StreetNumber }
import ./venue { StreetId }
import ./workshop

// This is none while the game is put away.
var setting: Setting? = :street(venue.first)
pub var play = Play(venue.first.level.layout())

// The guardian that the player is leading.
pub var chosen = 0

// A hint lasts until the player does something. Its route is kept, so that the next one agrees.
pub var shown_hint: Hint? = none
pub var guidance = Guidance {}

// This is none unless a street is being played.
pub live street_id = @setting?.street_id()

pub live outcome = @play.outcome()
pub live can_run = @play.offered_run() is not none

pub live must_switch = @outcome == :underway
  and not rules.allowed_steps(@play.layout.street, @play.position())
    .any(it => it.guardian == @chosen)

pub fn open(setting: Setting) {
  @setting = setting
  begin(setting.resume())
}

// It goes back to its start, so that no dance goes on behind another screen.
pub fn put_away() {
  @setting = none
  begin(Play(@play.layout))
}

fn begin(take play: Play) {
  @play = play
  choose(if @play.steps == 0 { 0 } else { @play.moves[@play.steps - 1].guardian })
  @guidance = Guidance {}
  drawing.follow(@play, :opened)
}

fn draw_and_keep(change: Change) {
  clear_marks()
  drawing.follow(@play, change)
  if @setting is some(setting) { setting.keep(@play, change) }
}

fn clear_marks() {
  preview.clear()
  @shown_hint = none
}

pub fn choose(guardian: Int) {
  @chosen = guardian
  clear_marks()
}

pub fn choose_next() { choose((@chosen + 1) % @play.position().guardians.size) }

pub fn step(direction: Direction) {
  if @play.step(Move { guardian: @chosen, direction }) { draw_and_keep(:stepped) }
}

pub fn let_run() {
  taken = @play.steps
  if @play.let_run() { draw_and_keep(:ran(taken)) }
}

pub fn undo() { go_back(1) }

fn go_back(steps: Int) {
  if @play.steps == 0 { return }
  for _ in 0..steps { @play.undo() }
  choose(@play.moves[@play.steps].guardian)
  draw_and_keep(:went_back)
}

pub fn redo() {
  if not @play.can_redo() { return }
  choose(@play.moves[@play.steps].guardian)
  @play.redo()
  draw_and_keep(:redone)
}

pub fn restart() {
  choose(0)
  if @play.steps == 0 { return }
  @play.restart()
  draw_and_keep(:went_back)
}

pub fn ask_for_hint() {
  // A hint may fall back on a street's solution, and a draft may have none.
  some(:street(played)) = @setting else return
  if @outcome == :solved { return }
  @guidance = hint.guide(played.level, @play, @guidance.route)
  found = hint.along(@play, @guidance.route.moves)
  if found is some(:step(move)) { choose(move.guardian) }
  @shown_hint = found
}

pub fn go_back_as_hinted() {
  some(:go_back(steps)) = @shown_hint else return
  go_back(steps)
  ask_for_hint()
}

// A roadblock stands in for a street whose address is damaged.
pub type Screen = playing(Setting) | workshop | roadblock

pub var screen = Screen.playing(:street(venue.first))

// This goes up each time that a screen is opened, even if it's the same one again.
pub var openings = 0

// The last street that an address named. The workshop can copy it, and leads back to it.
pub var last_venue = venue.first

// The address names the street, so that one can be sent to a friend, and Back works.
task follow_address {
  restart on @id_in_address, router.query("workshop")

  if @id_in_address is some(id) { visit(id) } else { go_to_last_street() }
}

// A browser may keep a page for Back and Forward, while later ones in the tab go on saving steps.
// A trial's steps are nowhere else, so it's left as it is.
task follow_history {
  loop {
    await Window.wait_for(["pageshow"])
    read_back(@last_venue.id)
  }
}

live id_in_address = read_address()

fn read_address() -> StreetId? {
  if router.query("painted") is some(code) { return :painted(code) }
  :numbered(try StreetNumber.of(try (try router.query("street")).to_int()))
}

fn go_to_last_street() {
  id = unfinished_street() else :numbered(ledger.achieved.next_street())
  is_painting = router.query("workshop") is not none
  router.replace(if is_painting { router.with_current_query(id.address()) } else { id.address() })
}

// The street that was last stepped in, unless it stands solved.
fn unfinished_street() -> StreetId? {
  id = try journal.last_street()
  as_left = journal.read(id).resume((try id.level()).layout())
  if as_left.is_solved() { none } else { id }
}

fn visit(id: StreetId) {
  if id != @last_venue.id { @last_venue = venue.open(id) else return show(:roadblock) }
  show(match router.query("workshop") {
    none => :playing(:street(@last_venue))
    some("try") => :playing(:trial(workshop.layout else return router.replace(workshop_address())))
    else => :workshop
  })
}

fn show(screen: Screen) {
  @screen = screen
  @openings += 1
  if screen is :playing(setting) { open(setting) } else { put_away() }
}

// Opens a street afresh from what's saved, if it's the one that's being played.
pub fn read_back(id: StreetId) {
  if @street_id == id { visit(id) }
}

pub fn go_to(number: StreetNumber) { router.push(StreetId.numbered(number).address()) }

pub fn go_on_from(id: StreetId) {
  go_to(match id {
    :numbered(number) => number % town.last_street + 1
    :painted(_) => ledger.achieved.first_unsolved(1)
  })
}

// The address goes on naming the street, so that it can still be copied after a reload.
fn workshop_address() -> Href { router.with_current_query("?workshop=paint") }

pub fn go_to_workshop() {
  router.push(if @screen is :roadblock { "?workshop=paint" } else { workshop_address() })
}

pub fn leave_workshop() { router.push(@last_venue.id.address()) }

pub fn start_trial() { router.push(router.with_current_query("?workshop=try")) }

pub fn end_trial() { router.return_to(workshop_address()) }
