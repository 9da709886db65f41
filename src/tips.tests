import ./fixtures { awkward_names, dee, rear, tx_of }

fn awkward_places() -> List<Path> {
  parts = awkward_names + [""]
  awkward_names.flat_map(
    street => [Path { street }]
      + awkward_names.flat_map(
        building => parts.flat_map(entrance => ["", "1"].map(apartment => Path {
          street,
          building,
          entrance,
          apartment,
        }))
      )
  )
}

fn tips_at_each(places: [Path]) -> Tips {
  var tips = Tips()
  for place in places { tips.submit(tx_of("ann", :driver), place, rear) }

  tips
}

// The proofs take this as a condition, in `walk_starts_right`.
test "a walk from a place skips just the places that sort before it" {
  places = awkward_places().sorted()
  tips = tips_at_each(places)
  expect tips.rows.all().keys().map(key => key.0) == places
  for at, place in places {
    expect tips.rows.all().from(place).count() == places.size - at
  }
}

test "a site's reports are all of its own tips, and none of a neighbor's" {
  places = awkward_places().sorted()
  tips = tips_at_each(places)
  for site in places.filter(place => place.entrance == "" and place.apartment == "") {
    expect tips.reports(dee(), site, Moment.epoch())?.map(report => report.place)
      == places.filter(place => place.street == site.street and place.building == site.building)
  }
}
