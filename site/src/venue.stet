// Whatever street an address can name, whether it's numbered or painted.
import crc
import ./level { Level }
import ./par
import ./parcel
import ./town { StreetNumber }

// A painted street is known by its parcel, so each address is a street of its own.
pub type StreetId = numbered(StreetNumber) | painted(Text)

pub fn StreetId.address(self) -> Href {
  match self {
    :numbered(number) => "?street={number}"
    :painted(code) => "?painted={code}"
  }
}

pub fn StreetId.text(self) -> Text {
  match self {
    :numbered(number) => "{number}"
    :painted(code) => code
  }
}

// The numbered street whose portrait it has.
pub fn StreetId.portrait(self) -> Int {
  match self {
    :numbered(number) => number
    :painted(code) => 1 + Int(crc.crc32(0, code)) % town.designs.size
  }
}

// This is quicker than `open`, but a painted street's par may be too high.
pub fn StreetId.level(self) -> Level? {
  match self {
    :numbered(number) => town.visit(number).1
    :painted(code) => parcel.unpack(code)?.win
  }
}

pub data Venue {
  id: StreetId,
  name: Text,
  district: Text,
  advice: Text,
  level: Level,
  has_painters_par: Bool = false,
}

// This is none if a painted street's address is damaged.
pub fn open(id: StreetId) -> Venue? {
  match id {
    :numbered(number) => numbered(number)
    :painted(code) => painted(code)
  }
}

pub fn numbered(number: StreetNumber) -> Venue {
  (place, level) = town.visit(number)
  district = "No. {number} · {place.quarter}"
  Venue { id: :numbered(number), name: place.name, district, advice: place.advice, level }
}

// The search is made again here, so that no address can pass off a long way round as the par.
fn painted(code: Str) -> Venue? {
  draft = try parcel.unpack(code)
  painters = try draft.win
  fewest = par.at_fewest(painters)
  Venue {
    id: :painted(code),
    name: draft.name,
    district: "A painted street",
    advice: "This street was painted by hand, and there is a way home.",
    has_painters_par: fewest is none,
    level: fewest else painters,
  }
}
