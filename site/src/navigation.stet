// Which screen is showing. It follows from the address, so each way to another screen changes that.
import router
import ./game
import ./journal
import ./ledger
import ./setting { Setting }
import ./town { StreetNumber }
import ./venue { StreetId }
import ./workshop

// A roadblock stands in for a street whose address is damaged.
pub type Screen = playing(Setting) | workshop | roadblock

pub var screen = Screen.playing(:street(game.first_venue))

// This goes up each time that a screen is opened, even if it's the same one again.
pub var openings = 0

// The last street that an address named. The workshop can copy it, and leads back to it.
pub var last_venue = game.first_venue

// The address names the street, so that one can be sent to a friend, and Back works.
task follow_address {
  restart on @id_in_address, router.query("workshop")

  if @id_in_address is some(id) { open(id) } else { go_to_last_street() }
}

// A browser may keep a page for Back and Forward, while later ones in the tab go on saving steps.
// A trial's steps are nowhere else, so it's left as it is.
task follow_history {
  loop {
    await Window.wait_for(["pageshow"])
    read_back(@last_venue.id)
  }
}

live id_in_address = read_address()

fn read_address() -> StreetId? {
  if router.query("painted") is some(code) { return :painted(code) }
  :numbered(try StreetNumber.of(try (try router.query("street")).to_int()))
}

fn go_to_last_street() {
  id = unfinished_street() else :numbered(ledger.achieved.next_street())
  is_painting = router.query("workshop") is not none
  router.replace(if is_painting { router.with_current_query(id.address()) } else { id.address() })
}

// The street that was last stepped in, unless it stands solved.
fn unfinished_street() -> StreetId? {
  id = try journal.last_street()
  as_left = journal.read(id).resume((try id.level()).layout())
  if as_left.is_solved() { none } else { id }
}

fn open(id: StreetId) {
  if id != @last_venue.id { @last_venue = venue.open(id) else return show(:roadblock) }
  show(match router.query("workshop") {
    none => :playing(:street(@last_venue))
    some("try") => :playing(:trial(workshop.layout else return router.replace(workshop_address())))
    else => :workshop
  })
}

fn show(screen: Screen) {
  @screen = screen
  @openings += 1
  if screen is :playing(setting) { game.open(setting) } else { game.put_away() }
}

// Opens a street afresh from what's saved, if it's the one that's being played.
pub fn read_back(id: StreetId) {
  if game.street_id == id { open(id) }
}

pub fn go_to(number: StreetNumber) { router.push(StreetId.numbered(number).address()) }

pub fn go_on_from(id: StreetId) {
  go_to(match id {
    :numbered(number) => number % town.last_street + 1
    :painted(_) => ledger.achieved.first_unsolved(1)
  })
}

// The address goes on naming the street, so that it can still be copied after a reload.
fn workshop_address() -> Href { router.with_current_query("?workshop=paint") }

pub fn go_to_workshop() {
  router.push(if @screen is :roadblock { "?workshop=paint" } else { workshop_address() })
}

pub fn leave_workshop() { router.push(@last_venue.id.address()) }

pub fn start_trial() { router.push(router.with_current_query("?workshop=try")) }

pub fn end_trial() { router.return_to(workshop_address()) }
