// The street that's being played, and what the player can do in it.
import router
import ./bookmark { Bookmark }
import ./change { Change }
import ./drawing
import ./grid { Direction }
import ./hint { Guidance, Hint }
import ./journal
import ./ledger
import ./play { Play }
import ./preview
import ./progress { Score }
import ./rules { Move }
import ./town { StreetNumber }
import ./venue { StreetId }
import ./workshop

// A roadblock stands in for a street whose address is damaged. In a trial, it's the draft
// that's played, and nothing is saved but its win.
pub type Screen = street | roadblock | workshop | trial

pub var screen = Screen.street
pub var place = venue.numbered(1)
pub var play = Play(@place.level.layout())

// This goes up each time that a street is opened, even if it's the same one again.
pub var openings = 0

// The guardian that the player is leading.
pub var chosen = 0

// A hint lasts until the player does something. Its route is kept, so that the next one agrees.
pub var shown_hint: Hint? = none
pub var guidance = Guidance {}

pub live outcome = @play.outcome()
pub live can_run = @play.offered_run() is not none

pub live must_switch = @outcome == :underway
  and not rules.allowed_steps(@play.layout.street, @play.position())
    .any(it => it.guardian == @chosen)

// The address names the street, so that one can be sent to a friend, and Back works.
task follow_address {
  restart on @id_in_address, router.query("workshop")

  if @id_in_address is some(id) { open(id) } else { go_to_last_street() }
}

// A browser may keep a page for Back and Forward, while later ones in the tab go on saving steps.
// A trial's steps are nowhere else, so it's left as it is.
task follow_history {
  loop {
    await Window.wait_for(["pageshow"])
    read_back(@place.id)
  }
}

live id_in_address = read_address()

fn read_address() -> StreetId? {
  if router.query("painted") is some(code) { return :painted(code) }
  :numbered(try StreetNumber.of(try (try router.query("street")).to_int()))
}

fn go_to_last_street() {
  id = unfinished_street() else :numbered(ledger.achieved.next_street())
  is_painting = router.query("workshop") is not none
  router.replace(if is_painting { router.with_current_query(id.address()) } else { id.address() })
}

// The street that was last stepped in, unless it stands solved.
fn unfinished_street() -> StreetId? {
  id = try journal.last_street()
  as_left = journal.read(id).resume((try id.level()).layout())
  if as_left.outcome() == :solved { none } else { id }
}

fn open(id: StreetId) {
  if id != @place.id { @place = venue.open(id) else return show(:roadblock) }
  match router.query("workshop") {
    none => {
      @screen = :street
      begin(journal.read(id).resume(@place.level.layout()))
    }
    some("try") => {
      layout = workshop.layout else return router.replace(workshop_address())
      @screen = :trial
      begin(Play(layout))
    }
    else => show(:workshop)
  }
}

// The street is put back at its start, so that no dance goes on behind another screen.
fn show(other: Screen) {
  @screen = other
  begin(Play(@place.level.layout()))
}

fn begin(take resumed: Play) {
  @play = resumed
  @openings += 1
  choose(if @play.steps == 0 { 0 } else { @play.moves[@play.steps - 1].guardian })
  drawing.follow(@play, :opened)
  @guidance = Guidance {}
}

pub fn go_to(number: StreetNumber) { router.push(StreetId.numbered(number).address()) }

// The address goes on naming the street, so that it can still be copied after a reload.
fn workshop_address() -> Href { router.with_current_query("?workshop=paint") }

pub fn go_to_workshop() {
  router.push(if @screen == :roadblock { "?workshop=paint" } else { workshop_address() })
}

pub fn start_trial() { router.push(router.with_current_query("?workshop=try")) }

pub fn end_trial() { router.return_to(workshop_address()) }

pub fn leave_workshop() { router.push(@place.id.address()) }

pub fn go_on() {
  go_to(match @place.id {
    :numbered(number) => number % town.last_street + 1
    :painted(_) => ledger.achieved.first_unsolved(1)
  })
}

pub fn choose(guardian: Int) {
  @chosen = guardian
  clear_marks()
}

fn clear_marks() {
  preview.clear()
  @shown_hint = none
}

pub fn choose_next() { choose((@chosen + 1) % @play.position().guardians.size) }

pub fn step(direction: Direction) {
  if @play.step(Move { guardian: @chosen, direction }) { advance(:stepped) }
}

pub fn let_run() {
  taken = @play.steps
  if @play.let_run() { advance(:ran(taken)) }
}

fn advance(change: Change) {
  clear_marks()
  drawing.follow(@play, change)
  if @outcome == :solved { save_score() }
  save_steps()
  if @screen == :street { journal.set_last_street(@place.id) }
}

// Only a real change may call this, or it would overwrite a later one from another tab.
fn save_steps() {
  if @screen != :street { return }
  journal.write(@place.id, Bookmark(@place.id, @play))
  ledger.list(@place.id, @place.name)
}

fn save_score() {
  if @screen != :street { return workshop.record_win(@play.moves) }
  ledger.record(@place.id, @place.name, Score { steps: @play.steps, par: @place.level.par() })
}

fn has_score() -> Bool {
  if @screen == :street {
    ledger.has_score(@place.id)
  } else {
    workshop.easel.draft.win is not none
  }
}

pub fn is_showing(id: StreetId) -> Bool { @screen == :street and @place.id == id }

// Opens a street afresh from what's saved, if it's the one that's showing.
pub fn read_back(id: StreetId) {
  if is_showing(id) { open(id) }
}

pub fn undo() { go_back(1) }

fn go_back(steps: Int) {
  if @play.steps == 0 { return }
  for _ in 0..steps { @play.undo() }
  drawing.follow(@play, :went_back)
  choose(@play.moves[@play.steps].guardian)
  save_steps()
}

pub fn redo() {
  if not @play.can_redo() { return }
  choose(@play.moves[@play.steps].guardian)
  @play.redo()
  drawing.follow(@play, :redone)

  // The steps can outlast their score, if that was damaged or couldn't be saved.
  if @outcome == :solved and not has_score() { save_score() }
  save_steps()
}

pub fn restart() {
  choose(0)
  if @play.steps == 0 { return }
  @play.restart()
  drawing.follow(@play, :went_back)
  save_steps()
}

pub fn ask_for_hint() {
  if @screen != :street or @outcome == :solved { return }
  @guidance = hint.guide(@place.level, @play, @guidance.route)
  found = hint.along(@play, @guidance.route.moves)
  if found is some(:step(move)) { choose(move.guardian) }
  @shown_hint = found
}

pub fn go_back_as_hinted() {
  some(:go_back(steps)) = @shown_hint else return
  go_back(steps)
  ask_for_hint()
}
