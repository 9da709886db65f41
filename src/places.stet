// The places that the depot delivers to. Dispatchers add them, so that each has one spelling.
import error
import json { Json }
import server/saved_state { Tx }
import server/store
import ./access { Dispatcher }
import ./names { Name }
import ./paging { Page, Wanted }
import ./paths { Address, Level, Path }

// `name` is the last part of the address, as it was first written.
data Place { path: Path, name: Name }

data PlaceIndexes {
  path: store.Index<Path>,
  parent: store.Index<Path>,
  street: store.Index<Text>,
  site: store.Index<Path>,
}

PlaceIndexes is store.Indexes<Text, Place> {
  fn add_keys(edit self, _id: Text, place: Place) {
    @path.add_unique(place.path)
    if place.path.site() == place.path { @site.add(place.path) }
    if place.path.parent() is some(parent) {
      @parent.add(parent)
    } else {
      @street.add(place.path.street)
    }
  }
}

// A place is never changed or removed, so other tables can refer to it by its path.
pub type Places { rows: store.Table<Text, Place, store.InMemory, PlaceIndexes> = store.Table() }
pub Places is store.Tables

pub fn Places.new() -> Places { Places {} }

pub data PlaceView { id: Text, level: Level, address: Address }
pub PlaceView is Json

// Adds whichever parts of the address are new, and returns whether any were.
pub fn Places.add(edit self, _by: Dispatcher, edit tx: Tx, address: Address) -> Bool {
  claim tx.role == old tx.role and tx.user_id == old tx.user_id
  claim every id: Text {
    if (old @rows).row(id) is some(place) { @rows.row(id) == some(place) }
  }

  var is_new = false
  for path in address.path().lineage() {
    if @rows.find(it => it.path, path) is not none { break }
    name = address.name_at(path.level()) else panic("a path has only the parts of its address")
    @rows.insert(tx.new_id(), Place { path, name })
    is_new = true
  }

  is_new
}

// Fails with 404 if there's no such place.
pub fn Places.path_of(self, id: Str) -> Path { error.found(@rows.get(id)).path }

pub fn Places.streets(self, wanted: Wanted) -> Page<PlaceView> {
  rows = @rows.all_by(it => it.street)
  paging.reply(rows.page<PlaceView>(wanted.from, wanted.limit, (_, place) => @view(place.path)))
}

pub fn Places.directly_inside(self, parent: Path, wanted: Wanted) -> Page<PlaceView> {
  rows = @rows.all_with_key(it => it.parent, parent)
  paging.reply(rows.page<PlaceView>(wanted.from, wanted.limit, (_, place) => @view(place.path)))
}

pub fn Places.count_directly_inside(self, parent: Path) -> Int {
  @rows.count_by(it => it.parent, parent)
}

// A page of what `to_item` makes of each street and building.
pub fn Places.sites<T: Owned>(self, wanted: Wanted, to_item: fn(Path) -> T?) -> Page<T> {
  rows = @rows.all_by(it => it.site)
  paging.reply(rows.page<T>(wanted.from, wanted.limit, (_, place) => to_item(place.path)))
}

pub fn Places.view(self, path: Path) -> PlaceView {
  var address = Address { street: @row_at(Path { street: path.street }).1.name }
  for part in reverse path.lineage() {
    name = @row_at(part).1.name
    match part.level() {
      :street => {}
      :building => address.building = name
      :entrance => address.entrance = name
      :apartment => address.apartment = name
    }
  }

  PlaceView { id: @row_at(path).0, level: path.level(), address }
}

fn Places.row_at(self, path: Path) -> (Text, Place) {
  @rows.find(it => it.path, path) else panic("places are never removed")
}

pub fn Places.is_allowed_change(self, before: Places, tx: Tx) -> Bool {
  @rows.all_changes(before.rows, (_, was, _) => was is none and access.is_dispatcher(tx.role))
}
