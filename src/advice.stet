// What a tip or a note says. Advice is structured so that the service can tell when two drivers
// agree: they do if their advice is equal once it's normalized.
import json { Json }
import ./desk_hours { Shift }
import ./names { Name }

pub type Advice = entrance(Entrance) | parking(Parking) | front_desk(FrontDesk) | entry(Entry)
pub Advice is Json { tag = :member("topic") }

// Which entrance works, such as "rear" or "b".
pub data Entrance { use: Name }

pub type Spot =
  | front_curb
  | opposite_curb
  | side_street
  | driveway
  | loading_bay
  | car_park
  | garage

pub data Parking { spot: Spot }

// No hours means that nobody staffs a desk for this place.
pub data FrontDesk { hours: List<Shift> } where hours.size <= 50, "may have at most 50 shifts"

pub type Instructions = Text
  where it.size <= 1000 and not names.tidy(it).is_empty(), "must be 1 to 1000 bytes, and not blank"

// How to get in, such as a door code. Unlike other advice, this is private.
pub data Entry { instructions: Instructions }

// A place has at most one note on each topic, and a driver at most one tip.
pub type Topic = entrance | parking | front_desk | entry
pub Topic is Json

pub fn Advice.topic(self) -> Topic {
  match self {
    :entrance(_) => :entrance
    :parking(_) => :parking
    :front_desk(_) => :front_desk
    :entry(_) => :entry
  }
}

pub fn Advice.is_private(self) -> Bool { self is :entry(_) }

// Fails with 400 if its text is blank. The types can't ask that, since saved advice may be, and has
// to be dismissed by its text. `within` is the path to the advice in the request's body.
pub fn Advice.check_new(self, within: Str = "") {
  match self {
    :entrance(entrance) => names.refuse_blank<Name>("{within}use", entrance.use)
    :entry(entry) => names.refuse_blank<Instructions>("{within}instructions", entry.instructions)
    :parking(_) | :front_desk(_) => {}
  }
}

pub fn Advice.normalized(self) -> Advice {
  match self {
    :entrance(entrance) => :entrance(Entrance { use: names.key(entrance.use) })
    :parking(_) => self
    :front_desk(desk) => :front_desk(FrontDesk { hours: desk_hours.merged(desk.hours) })
    // Case is kept, since it may matter in a code.
    :entry(entry) => :entry(Entry { instructions: names.tidy(entry.instructions) })
  }
}
