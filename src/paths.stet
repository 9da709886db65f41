// Where a place is, in the tree of streets, buildings, entrances and apartments.
import json { Json }
import ./names { Name }

pub type Level = street | building | entrance | apartment
pub Level is Json

pub fn Level.is_wider_than(self, other: Level) -> Bool { Int(self) < Int(other) }

// An address as people write it. An apartment needn't have an entrance.
pub data Address {
  street: Name,
  building: Name? = none,
  entrance: Name? = none,
  apartment: Name? = none,
}
  where building is not none or (entrance is none and apartment is none),
    "an entrance or an apartment needs a building"

pub Address is Json

// A place's address, as the keys of its parts' first spellings. A part that it doesn't have is
// empty, so in sorted order a place is directly followed by everything inside it.
pub data Path { street: Text, building: Text = "", entrance: Text = "", apartment: Text = "" }
  where building != "" or (entrance == "" and apartment == "")

pub Path is Ordered

// The place may be saved under another spelling's path, which `Places.add` finds.
pub fn Address.path(self) -> Path {
  Path {
    street: names.key(@street),
    building: names.key(@building else ""),
    entrance: names.key(@entrance else ""),
    apartment: names.key(@apartment else ""),
  }
}

pub fn Address.name_at(self, level: Level) -> Name? {
  match level {
    :street => @street
    :building => @building
    :entrance => @entrance
    :apartment => @apartment
  }
}

pub fn Path.level(self) -> Level {
  if @apartment != "" { return :apartment }
  if @entrance != "" { return :entrance }
  if @building != "" { :building } else { :street }
}

// Whether `other` is this place, or is anywhere inside it.
pub fn Path.covers(self, other: Path) -> Bool {
  // An apartment has nothing inside it. Any other place has those whose addresses add to its own.
  claim result
    == if @apartment != "" {
      self == other
    } else {
      @street == other.street
        and (@building == "" or @building == other.building)
        and (@entrance == "" or @entrance == other.entrance)
    }

  match @level() {
    :street => @street == other.street
    :building => @street == other.street and @building == other.building
    :entrance =>
      @street == other.street and @building == other.building and @entrance == other.entrance
    :apartment => self == other
  }
}

// The place that this one is directly inside.
pub fn Path.parent(self) -> Path? {
  match @level() {
    :street => none
    :building => Path { street: @street }
    :entrance => Path { street: @street, building: @building }
    :apartment => Path { street: @street, building: @building, entrance: @entrance }
  }
}

// The place with this one's name and level that's directly inside `outer`. A street stays as it is.
pub fn Path.moved_into(self, outer: Path) -> Path {
  match @level() {
    :street => self
    :building => Path { ..outer, building: @building }
    :entrance => Path { ..outer, entrance: @entrance }
    :apartment => Path { ..outer, apartment: @apartment }
  }
}

// The building that this place is or is in, or else the street. Tips are reviewed a site at a time.
pub fn Path.site(self) -> Path { Path { street: @street, building: @building } }

// In sorted order a site's places come together, starting with the site itself. So a walk from
// there can stop at the first place that's elsewhere.
pub proof fn sites_are_unbroken(site: Path, elsewhere: Path) {
  require site.site() == site
  claim every place: Path {
    if place.site() == site {
      site <= place and if site <= elsewhere and elsewhere.site() != site { place < elsewhere }
    }
  }
}

// The same is true of the places at and inside any one.
pub proof fn insides_are_unbroken(outer: Path, elsewhere: Path) {
  claim every place: Path {
    if outer.covers(place) {
      outer <= place and if outer <= elsewhere and not outer.covers(elsewhere) { place < elsewhere }
    }
  }
}

// This place and all those around it, nearest first.
pub fn Path.lineage(self) -> List<Path> {
  claim every place: Path { result.has(place) == place.covers(self) }
  claim result.all_distinct(place => place)
  decreases Int(@level())

  var lineage: List<Path> = [self]
  if @parent() is some(parent) { lineage.append(parent.lineage()) }
  lineage
}
