// How large a building can be, since it's reviewed whole and a decision about it is one change.
// NOTES.md promises room for 4,000 doors with four tips each, and slow/towers.py tries that.
import server/http
import ./advice { Advice }
import ./paths { Path }

// A building or a street is too large to review if its live tips' loads add up to more.
pub const max_load = 80_000_000

// An estimate of the bytes that a tip adds to a review, from 1,000 to 3,800. The fixed part is
// for the notes that it's shown with.
pub fn load_of(place: Path, advice: Advice) -> Int {
  address = place.street.size + place.building.size + place.entrance.size + place.apartment.size
  text = match advice {
    :entrance(entrance) => entrance.use.size
    :parking(_) => 0
    :front_desk(desk) => 40 * desk.hours.size
    :entry(entry) => entry.instructions.size
  }

  1000 + address + text
}

// For the routes that go through a whole building. The usual 250 ms and 256 MiB aren't enough.
pub const options = http.Options { cpu: 5s, memory: 2 << 30 }
