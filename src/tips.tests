import ./advice { Entrance }

const rear = Advice.entrance(Entrance { use: "rear" })

// Names that begin with one another, or have bytes that a key's encoding might treat specially.
const awkward: List<Text> = ["1", "1\u{0}", "1\u{1}", "1 a", "10", "é", "\u{10ffff}"]

fn awkward_places() -> List<Path> {
  parts = awkward + [""]
  awkward.flat_map(
    street => [Path { street }]
      + awkward.flat_map(building => parts.flat_map(entrance => ["", "1"].map(apartment => Path {
        street,
        building,
        entrance,
        apartment,
      })))
  )
}

fn tips_at_each(places: [Path]) -> Tips {
  var tips = Tips()
  for place in places {
    tips.submit(saved_state.fake_tx("ann", Moment.epoch()), place, rear)
  }

  tips
}

fn dispatcher() -> Dispatcher {
  access.dispatcher_in(saved_state.fake_tx("dee", Moment.epoch(), 1))
}

// The proofs take this as a condition, in `walk_starts_at`.
test "a walk from a place skips just the places that sort before it" {
  places = awkward_places().sorted()
  tips = tips_at_each(places)
  expect tips.rows.all().keys().map(key => key.0) == places
  for at, place in places {
    expect tips.rows.all().from(place).count() == places.size - at
  }
}

test "a site's reports are all of its own tips, and none of a neighbor's" {
  places = awkward_places().sorted()
  tips = tips_at_each(places)
  for site in places.filter(place => place.entrance == "" and place.apartment == "") {
    expect tips.reports(dispatcher(), site, Moment.epoch())?.map(report => report.place)
      == places.filter(place => place.street == site.street and place.building == site.building)
  }
}
