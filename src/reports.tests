// Helpers for tests of how reports are weighed. All are about which entrance to use at 12 Elm.
import ./advice { Advice, Entrance }
import ./paths { Path }
import ./weighing { Report, Weight }

pub const building = Path { street: "elm", building: "12" }

// "a/1" is apartment 1 behind entrance a, "/1" has no entrance, "a" is the entrance itself, and ""
// is the building.
pub fn at(door: Str) -> Path {
  (entrance, apartment) = door.cut('/')
  Path { ..building, entrance, apartment: apartment else "" }
}

pub fn use(name: Str) -> Advice { :entrance(Entrance { use: name }) }

pub fn report(driver: Str, door: Str, entrance: Str, weight: Weight = 3) -> Report {
  Report { driver, place: at(door), advice: use(entrance), reported_at: Moment.epoch(), weight }
}
