// The places that the depot delivers to. Dispatchers add them, so that each has one spelling.
import error
import json { Json }
import server/saved_state { Tx }
import server/store
import ./access { Dispatcher }
import ./names { Name }
import ./paging { Page, Wanted }
import ./paths { Address, Level, Path }

// `name` is the last part of the address, as it was first written.
data Place { path: Path, name: Name }

// What streets are inside.
const no_place = Path { street: "" }

// A place's parent, the name of its level, and the likeness of its name.
type LikenessKey = (Path, Text, Text)

fn likeness_key(path: Path, name: Str) -> LikenessKey {
  (path.parent() else no_place, path.level().name, names.likeness(name))
}

data PlaceIndexes {
  path: store.Index<Path>,
  likeness: store.Index<LikenessKey>,
  parent: store.Index<Path>,
  street: store.Index<Text>,
  site: store.Index<Path>,
}

PlaceIndexes is store.Indexes<Text, Place> {
  fn add_keys(edit self, _id: Text, place: Place) {
    @path.add_unique(place.path)
    if not names.is_blank(place.name) { @likeness.add(likeness_key(place.path, place.name)) }
    if place.path.site() == place.path { @site.add(place.path) }
    if place.path.parent() is some(parent) {
      @parent.add(parent)
    } else {
      @street.add(place.path.street)
    }
  }
}

// A place is never changed or removed, so other tables can refer to it by its path.
pub type Places { rows: store.Table<Text, Place, store.InMemory, PlaceIndexes> = store.Table() }
pub Places is store.Tables

pub fn Places.new() -> Places { Places {} }

pub data PlaceView { id: Text, level: Level, address: Address }
pub PlaceView is Json

// Adds whichever parts of the address are new, and returns its path and whether any were. Fails
// with 400 if one of those is blank.
pub fn Places.add(edit self, _by: Dispatcher, edit tx: Tx, address: Address) -> (Path, Bool) {
  claim tx.role == old tx.role and tx.user_id == old tx.user_id
  claim every id: Text {
    if (old @rows).row(id) is some(place) { @rows.row(id) == some(place) }
  }

  parts = parts_of(address)
  saved = @follow(parts, no_place)
  var path = saved.place
  for part in parts[parts.size - saved.parts_left..] {
    names.refuse_blank<Name>(part.path.level().name, part.name)
    path = part.path.moved_into(path)
    @rows.insert(tx.new_id(), Place { path, name: part.name })
  }

  (path, saved.parts_left > 0)
}

// The places in an address, as it spells them, from the street inward.
fn parts_of(address: Address) -> List<Place> {
  address.path().lineage().reversed().map(path => Place {
    path,
    name: address.name_at(path.level()) else panic("a path has only the parts of its address"),
  })
}

// The innermost saved place of an address, and how many of its parts are further in.
data Reached { place: Path, parts_left: Size }

// Follows the parts inward from `outer`, for as long as they're saved.
fn Places.follow(self, parts: [Place], outer: Path) -> Reached {
  decreases parts.size

  part = parts.first() else return Reached { place: outer, parts_left: 0 }
  match @matching(part.path.moved_into(outer), part.name) {
    [] => Reached { place: outer, parts_left: parts.size }
    // allow(deep-input): an address has at most four parts.
    [place] => @follow(parts[1..], place)

    // These were saved as two and now match. Go into the oldest that has most of the address.
    twins => twins.map(twin => @follow(parts[1..], twin)).min_by(it => it.parts_left)
      else panic("there are two or more")
  }
}

// The place at that path, or else those beside it whose names are alike, oldest first. Only places
// that were saved before `names.likeness` was used can be alike.
fn Places.matching(self, path: Path, name: Str) -> List<Path> {
  if @rows.find(it => it.path, path) is not none { return [path] }
  @rows.all_with_key(it => it.likeness, likeness_key(path, name)).map(row => row.value().path)
}

// Fails with 404 if there's no such place.
pub fn Places.path_of(self, id: Str) -> Path { error.found(@rows.get(id)).path }

pub fn Places.streets(self, wanted: Wanted) -> Page<PlaceView> {
  rows = @rows.all_by(it => it.street)
  paging.reply(rows.page<PlaceView>(wanted.from, wanted.limit, (_, place) => @view(place.path)))
}

pub fn Places.directly_inside(self, parent: Path, wanted: Wanted) -> Page<PlaceView> {
  rows = @rows.all_with_key(it => it.parent, parent)
  paging.reply(rows.page<PlaceView>(wanted.from, wanted.limit, (_, place) => @view(place.path)))
}

pub fn Places.count_directly_inside(self, parent: Path) -> Int {
  @rows.count_by(it => it.parent, parent)
}

// A page of what `to_item` makes of each street and building.
pub fn Places.sites<T: Owned>(self, wanted: Wanted, to_item: fn(Path) -> T?) -> Page<T> {
  rows = @rows.all_by(it => it.site)
  paging.reply(rows.page<T>(wanted.from, wanted.limit, (_, place) => to_item(place.path)))
}

pub fn Places.view(self, path: Path) -> PlaceView {
  var address = Address { street: @row_at(Path { street: path.street }).1.name }
  for part in reverse path.lineage() {
    name = @row_at(part).1.name
    match part.level() {
      :street => {}
      :building => address.building = name
      :entrance => address.entrance = name
      :apartment => address.apartment = name
    }
  }

  PlaceView { id: @row_at(path).0, level: path.level(), address }
}

fn Places.row_at(self, path: Path) -> (Text, Place) {
  @rows.find(it => it.path, path) else panic("places are never removed")
}

pub fn Places.is_allowed_change(self, before: Places, tx: Tx) -> Bool {
  @rows.all_changes(before.rows, (_, was, _) => was is none and access.is_dispatcher(tx.role))
}
