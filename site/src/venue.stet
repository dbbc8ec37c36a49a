// Whatever street an address can name, whether it's numbered or painted.
import crc
import ./draft { Draft }
import ./level { Level, wins }
import ./par
import ./parcel { a_draft_arrives_as_it_was_painted }
import ./soundness { is_sound }
import ./town { StreetNumber }

// A painted street is known by its parcel, so each address is a street of its own.
pub type StreetId = numbered(StreetNumber) | painted(Text)

pub fn StreetId.address(self) -> Href {
  match self {
    :numbered(number) => "?street={number}"
    :painted(code) => "?painted={code}"
  }
}

pub fn StreetId.text(self) -> Text {
  match self {
    :numbered(number) => "{number}"
    :painted(code) => code
  }
}

// The numbered street whose portrait it has.
pub fn StreetId.portrait(self) -> Int {
  match self {
    :numbered(number) => number
    :painted(code) => 1 + Int(crc.crc32(0, code)) % town.designs.size
  }
}

// This is quicker than `open`, but a painted street's par may be too high.
pub fn StreetId.level(self) -> Level? {
  match self {
    :numbered(number) => town.visit(number).1
    :painted(code) => parcel.unpack(code)?.win
  }
}

pub data Venue {
  id: StreetId,
  name: Text,
  district: Text,
  advice: Text,
  level: Level,
  has_painters_par: Bool = false,
}

// This is none if a painted street's address is damaged.
pub fn open(id: StreetId) -> Venue? {
  match id {
    :numbered(number) => numbered(number)
    :painted(code) => painted(code)
  }
}

pub fn numbered(number: StreetNumber) -> Venue {
  (place, level) = town.visit(number)
  district = "No. {number} · {place.quarter}"
  Venue { id: :numbered(number), name: place.name, district, advice: place.advice, level }
}

// The search is made again here, so that no address can pass off a long way round as the par.
fn painted(code: Str) -> Venue? {
  draft = try parcel.unpack(code)
  painters = try draft.win
  fewest = par.at_fewest(painters)
  Venue {
    id: :painted(code),
    name: draft.name,
    district: "A painted street",
    advice: "This street was painted by hand, and there is a way home.",
    has_painters_par: fewest is none,
    level: fewest else painters,
  }
}

// However an address has been altered, what it opens is a sound plan, and can be won.
pub proof fn no_address_opens_a_bad_street(code: Text, found: Venue) {
  require open(:painted(code)) == found
  claim parcel.unpack(code) is some(held)
    and is_sound(held.plan)
    and found.level.street == held.plan.street()
    and found.level.start == held.plan.start()
  claim wins(found.level.street, found.level.start, found.level.solution)
}

// The address of any draft that's been won opens, and gives that name, street and start.
pub proof fn a_friend_gets_the_street_that_was_painted(sent: Draft) {
  require sent.win is not none
  claim if open(:painted(parcel.pack(sent))) returns opened {
    opened is some(found)
      and found.name == sent.name
      and found.level.street == sent.plan.street()
      and found.level.start == sent.plan.start()
  }

  a_draft_arrives_as_it_was_painted(sent)
}
