import ./fixtures { note_of }
import ./reports { at, report, use }

// Each note is a door and the entrance that it says to use, and the nearest comes first.
fn reviewed(
  reports: [Report],
  published: [(Str, Str)] = [],
  has_one_entrance: Bool = false,
) -> Review {
  of(reports, has_one_entrance, place => {
    (door, entrance) = try published.first_where(((door, _)) => at(door).covers(place))
    PlacedNote { place: at(door), note: note_of(use(entrance)) }
  })
}

fn Review.proposed(self) -> List<(Path, Advice)> {
  @proposals.map(proposal => (proposal.place, proposal.grounds.support().advice))
}

fn Review.contradicted(self) -> List<Path> { @contradictions.map(evidence => evidence.place) }

fn Review.about(self, place: Path) -> Review {
  Review {
    proposals: @proposals.filter(it => it.place == place),
    contradictions: @contradictions.filter(it => it.place == place),
  }
}

// Ann and Bo both say so at each of the doors.
fn both(doors: [Str], entrance: Str) -> List<Report> {
  doors.flat_map(door => ["ann", "bo"].map(driver => report(driver, door, entrance)))
}

expect reviewed([]) == Review {}
expect reviewed([report("ann", "/1", "rear")]) == Review {}
expect reviewed(both(["/1"], "rear")).proposed() == [(at("/1"), use("rear"))]

test "doors that agree get one proposal, and the odd door gets an exception" {
  review = reviewed(both(["a/1", "a/2", "a/3", "b/4"], "rear") + both(["a/5"], "garden"))
  expect review.proposed() == [(at(""), use("rear")), (at("a/5"), use("garden"))]
  expect review.contradicted() == []
}

test "doors behind one entrance speak for the building only if it has no other" {
  reports = both(["a/1", "a/2", "a/3"], "rear")
  expect reviewed(reports).proposed() == [(at("a"), use("rear"))]
  expect reviewed(reports, has_one_entrance: true).proposed() == [(at(""), use("rear"))]
}

test "what already applies isn't proposed again" {
  expect reviewed(both(["/1", "/2", "/3"], "rear"), [("", "rear")]) == Review {}
}

test "a door isn't left to a building's proposal that a nearer note would hide" {
  review = reviewed(both(["a/1", "b/2", "b/3"], "rear"), [(each("a", "a/1"), "side")])
  expect review.proposed() == [(at(""), use("rear")), (at("a/1"), use("rear"))]
}

test "drivers who disagree about a door are a contradiction, and get no proposal" {
  review = reviewed([report("ann", "/1", "rear"), report("bo", "/1", "front")])
  expect review.proposed() == [] and review.contradicted() == [at("/1")]
}

test "one tip is enough to contradict a note, even an inherited one" {
  review = reviewed([report("ann", "/1", "front")], [("", "rear")])
  expect review.proposed() == [] and review.contradicted() == [at("/1")]
}

test "a building's own tips come before its doors, which contradict them" {
  review = reviewed(both([""], "front") + both(["/1", "/2", "/3"], "rear"))
  expect review.proposed()[0] == (at(""), use("front")) and review.contradicted() == [at("")]
}

type Door = building | a | a1 | a2 | a3 | b1 | unit
type Side = front | rear

fn Door.path(self) -> Str { ["", "a", "a/1", "a/2", "a/3", "b/1", "/1"][Int(self)] }

test "one driver alone never gets anything proposed" (
  told: List<(Door, Side)>,
  has_one_entrance: Bool,
) {
  reports = told.map(((door, side)) => report("ann", door.path(), side.name))
  expect reviewed(reports, [], has_one_entrance).proposals.is_empty()
}

test "once every proposal is published, each door has what its drivers agree on" (
  told: List<(Door, Side)>,
) {
  sides = Map.of(told, ((door, side)) => ("{door.path()}", side))
  review = reviewed(sides.entry_list().flat_map(entry => both([entry.key], entry.value.name)))
  published = Map.of_pairs(review.proposed())
  for door, side in sides {
    expect at(door).lineage().filter_map(place => published.get(place)).first() == use(side.name)
  }
}

test "no tip at a door with a published exception changes what's listed for its building" (
  told: List<(Door, Side, Bool)>,
) {
  published = [("a", "side"), ("b/1", "garden"), ("/1", "rear"), ("", "front")]
  ordinary = both(["/2", "/3", "/4"][..each(2, 3)], "rear")
  excepted = told
    .filter(((door, _, _)) => door != :building)
    .map(((door, side, is_cy)) => report(if is_cy { "cy" } else { "di" }, door.path(), side.name))
  expect reviewed(excepted + ordinary, published).about(at(""))
    == reviewed(ordinary, published).about(at(""))
}
