import server/scenarios { TestClient, day, move_clock }
import ./scenes {
  OakStreet, add_place, all_report, assign_stops, dismissed, entrance, entry, hire, logged_in,
  parking, publish, publish_for, tip, with_server, with_oak_street,
}

with scenarios

fn sites(dispatcher: TestClient) -> List<SiteView> {
  json.decode<Page<SiteView>>(dispatcher.get("/review").body).items
}

// Each proposal's place and advice.
fn proposed(dispatcher: TestClient) -> List<(Text, Text)> {
  sites(dispatcher)
    .flat_map(site => site.proposals.map(it => (it.place.id, "{json.encode(it.proposed.advice)}")))
}

fn contradicted(dispatcher: TestClient) -> List<Text> {
  sites(dispatcher).flat_map(site => site.contradictions.map(it => it.place.id))
}

data Depot { admin: TestClient, ann: TestClient, bo: TestClient, building: Text, doors: List<Text> }

fn with_depot(scene: fn(Depot)) {
  with_server(() => {
    admin = logged_in("admin")
    scene(Depot {
      admin,
      ann: hire(admin, "ann").client,
      bo: hire(admin, "bo").client,
      building: add_place(admin, "Elm/12"),
      doors: List.filled_by(4, n => add_place(admin, "Elm/12/A/{n}")),
    })
  })
}

test "three doors and two drivers lift advice to the building, once a dispatcher publishes it" {
  with_depot((Depot { admin, ann, bo, building, doors }) => {
    for door in doors[..3] { tip(ann, door, entrance("Rear")) }
    expect sites(admin).is_empty()

    tip(bo, doors[0], entrance("rear"))
    proposal = sites(admin)[0].proposals[0]
    expect proposed(admin) == [(building, entrance("rear"))]
    expect proposal.proposed.drivers == ["ann", "bo"] and proposal.proposed.weight == 6
    expect proposal.doors.map(door => door.id) == doors[..3]
    expect bo.get("/places/{doors[3]}/notes").int_at("notes.size") == 0

    publish(admin, building, json.encode(proposal.proposed.advice))
    expect sites(admin).is_empty()
    expect bo.get("/places/{doors[3]}/notes").json_at("notes.0.advice") == entrance("rear")
  })
}

test "advice stays at its entrance if the building has another, and never reaches the street" {
  with_depot((Depot { admin, ann, bo, doors, .. }) => {
    others = ["Elm/12/B", "Elm/14", "Elm/16", "Elm/18"].map(it => add_place(admin, it))
    all_report([ann, bo], doors, entrance("a"))
    for at, house in others[1..] { tip([ann, bo][at % 2], house, entrance("a")) }
    expect proposed(admin) == [(add_place(admin, "Elm/12/A"), entrance("a"))]

    street = add_place(admin, "Elm")
    for driver in [ann, bo] { tip(driver, street, parking("garage")) }
    expect proposed(admin)[0] == (street, parking("garage"))
    expect admin.get("/review?limit=1").json_at("next") != "null"
  })
}

test "a building doesn't repeat its street's proposal, until that's dismissed" {
  with_depot((Depot { admin, ann, bo, building, .. }) => {
    street = add_place(admin, "Elm")
    for driver in [ann, bo] {
      for place in [street, building] { tip(driver, place, entrance("rear")) }
      tip(driver, building, entry("1111"))
    }

    expect proposed(admin) == [(street, entrance("rear")), (building, entry("1111"))]
    _ = admin.post("/places/{street}/dismissals", entrance("rear"))
    expect proposed(admin) == [(building, entrance("rear")), (building, entry("1111"))]
  })
}

test "a contradiction shows each side, topic by topic, until a driver changes their mind" {
  with_depot((Depot { admin, ann, bo, building, .. }) => {
    tip(ann, building, entrance("rear"))
    tip(bo, building, `{"topic":"front_desk","hours":[]}`)
    expect contradicted(admin) == []

    tip(bo, building, entrance("front"))
    expect sites(admin)[0].contradictions[0].tips.map(side => side.drivers).sorted()
      == [["ann"], ["bo"]]
    expect admin.get("/places/{building}/tips").int_at("items.size") == 3

    tip(bo, building, entrance("rear"))
    expect contradicted(admin) == [] and proposed(admin) == [(building, entrance("rear"))]
  })
}

test "a proposal fades as its tips age" {
  with_depot((Depot { ann, building, .. }) => {
    tip(ann, building, entrance("rear"))
    move_clock(day * 89)
    tip(logged_in("bo"), building, entrance("rear"))
    admin = logged_in("admin")
    expect sites(admin)[0].proposals[0].proposed.weight == 4
    move_clock(day)
    expect sites(admin).is_empty()
  })
}

test "a dismissed proposal stays away until two drivers report it afresh" {
  with_depot((Depot { admin, ann, bo, building, .. }) => {
    for driver in [ann, bo] { tip(driver, building, entrance("rear")) }
    expect admin.post("/places/{building}/dismissals", entrance("Rear")).status() == 204
    expect admin.get("/places/{building}/tips").json_at("items.0.is_dismissed") == "true"
    tip(ann, building, entrance("rear"))
    expect sites(admin).is_empty()
    tip(bo, building, entrance("rear"))
    expect proposed(admin) == [(building, entrance("rear"))]
  })
}

test "advice that's dismissed for a building falls back to its entrance, and then to its doors" {
  with_depot((Depot { admin, ann, bo, building, doors }) => {
    all_report([ann, bo], doors, entrance("rear"))
    stairs = add_place(admin, "Elm/12/A")
    _ = admin.post("/places/{building}/dismissals", entrance("rear"))
    expect proposed(admin) == [(stairs, entrance("rear"))]

    // Dismissing it for the building again doesn't bring it back for the entrance.
    for place in [stairs, building] {
      _ = admin.post("/places/{place}/dismissals", entrance("rear"))
    }

    expect proposed(admin) == doors.map(door => (door, entrance("rear")))
  })
}

test "publishing settles a contradiction, and leaves other topics and a door's exception open" {
  with_depot((Depot { admin, ann, bo, building, doors }) => {
    tip(ann, building, entrance("rear"))
    tip(bo, building, entrance("front"))
    for driver in [ann, bo] {
      tip(driver, building, entry("1111"))
      tip(driver, doors[0], entrance("garden"))
    }

    publish(admin, building, entrance("rear"))
    expect contradicted(admin) == [doors[0]]
    expect proposed(admin) == [(doors[0], entrance("garden")), (building, entry("1111"))]
  })
}

test "a code that's been replaced or withdrawn isn't proposed again on the old tips" {
  with_depot((Depot { admin, ann, bo, building, doors }) => {
    all_report([ann, bo], doors, entry("1111"))
    publish(admin, building, entry("1111"))
    if each(true, false) {
      publish(admin, building, entry("2222"))
    } else {
      expect admin.delete("/places/{building}/notes/entry").status() == 204
    }

    expect sites(admin).is_empty()
  })
}

// Ann and Bo are for the rear, and outweigh Cy, who's for the front.
fn outvote_cy(depot: Depot, place: Str) {
  for driver in [depot.ann, depot.bo] { tip(driver, place, entrance("rear")) }
  tip(hire(depot.admin, "cy").client, place, entrance("front"))
}

fn sides(dispatcher: TestClient) -> List<List<Text>> {
  sites(dispatcher)
    .flat_map(site => site.contradictions.flat_map(it => it.tips.map(side => side.drivers)))
}

test "changing a street's note leaves the tips that back a building's own" {
  with_depot(depot => {
    Depot { admin, building, .. } = depot
    street = add_place(admin, "Elm")
    for place in [street, building] { publish(admin, place, entrance("rear")) }
    outvote_cy(depot, building)

    publish(admin, street, entrance("side"))
    expect sides(admin) == [["ann", "bo"], ["cy"]]
  })
}

test "withdrawing a door's note leaves the tips that back the same note on its building" {
  with_depot(depot => {
    Depot { admin, building, doors, .. } = depot
    for place in [building, doors[0]] { publish(admin, place, entrance("rear")) }
    outvote_cy(depot, doors[0])

    expect admin.delete("/places/{doors[0]}/notes/entrance").status() == 204
    expect sides(admin) == [["ann", "bo"], ["cy"]]
  })
}

test "withdrawing a building's note leaves a proposal to correct a door's own" {
  with_depot((Depot { admin, ann, bo, building, doors }) => {
    publish(admin, building, entrance("rear"))
    publish(admin, doors[0], entrance("garden"))
    for driver in [ann, bo] { tip(driver, doors[0], entrance("rear")) }

    expect admin.delete("/places/{building}/notes/entrance").status() == 204
    expect proposed(admin) == [(doors[0], entrance("rear"))] and contradicted(admin) == [doors[0]]
  })
}

test "an entrance's first code doesn't bring the building's back as a proposal" {
  with_depot((Depot { admin, ann, bo, building, doors }) => {
    behind_b: List<Text> = [add_place(admin, "Elm/12/B/1"), add_place(admin, "Elm/12/B/2")]
    publish(admin, building, entry("Code 1111"))
    all_report([ann, bo], doors[1..3] + behind_b, entry("Code 1111"))
    publish(admin, add_place(admin, "Elm/12/A"), entry("Code 2222"))
    expect proposed(admin) == [] and contradicted(admin) == []

    tip(ann, behind_b[0], entry("Code 3333"))
    expect contradicted(admin) == [behind_b[0]]
    expect sites(admin)[0].contradictions[0].tips
      .any(side => side.drivers == ["bo"] and json.encode(side.advice) == entry("Code 1111"))

    all_report([ann, bo], [doors[1]], entry("Code 1111"))
    expect proposed(admin) == [(doors[1], entry("Code 1111"))]
  })
}

test "a building's first note dismisses its doors' tips for the street's, if there was one" {
  with_depot((Depot { admin, ann, bo, building, .. }) => {
    (flat, curb) = (add_place(admin, "Elm/12//1"), parking("front_curb"))
    street_has_note = each(true, false)
    if street_has_note { publish(admin, add_place(admin, "Elm"), curb) }
    all_report([ann, bo], [flat], curb)

    publish(admin, building, parking("garage"))
    if street_has_note {
      expect proposed(admin) == [] and contradicted(admin) == []
    } else {
      expect proposed(admin) == [(flat, curb)] and contradicted(admin) == [flat]
    }
  })
}

// Adds flats to the building, behind no entrance.
fn Depot.flats(self, numbers: [Int]) -> List<Text> {
  numbers.map(n => add_place(@admin, "Elm/12//{n}"))
}

test "doors with published exceptions neither speak for their building nor block its other doors" {
  with_depot(depot => {
    Depot { admin, ann, bo, building, .. } = depot
    (garden, ordinary) = (depot.flats([1, 2, 3]), depot.flats([4, 5, 6]))
    publish(
      admin,
      if each(true, false) { building } else { add_place(admin, "Elm") },
      entrance("front"),
    )
    for flat in garden { publish(admin, flat, entrance("garden")) }
    all_report([ann, bo], garden, entrance("garden"))
    expect proposed(admin) == [] and contradicted(admin) == []

    all_report([ann, bo], ordinary, entrance("rear"))
    expect proposed(admin) == [(building, entrance("rear"))]
    proposal = sites(admin)[0].proposals[0]
    expect proposal.doors.map(door => door.id) == ordinary and proposal.dissenting_doors.is_empty()
  })
}

test "a tip at a door with a published exception isn't a second driver for the building" {
  with_depot(depot => {
    Depot { admin, ann, bo, building, .. } = depot
    flats = depot.flats([1, 2, 3, 4])
    publish(admin, building, entrance("front"))
    publish(admin, flats[0], entrance("garden"))
    for flat in flats[1..] { tip(ann, flat, entrance("rear")) }
    tip(bo, flats[0], entrance("rear"))
    expect proposed(admin) == [] and contradicted(admin) == flats
  })
}

test "notes that were published door by door can grow into a building's first" {
  with_depot(depot => {
    Depot { admin, ann, bo, building, .. } = depot
    flats = depot.flats([1, 2, 3])
    for flat in flats[..2] { publish(admin, flat, entrance("rear")) }
    all_report([ann, bo], flats, entrance("rear"))
    expect proposed(admin) == [(building, entrance("rear"))]
    expect sites(admin)[0].proposals[0].doors.map(door => door.id) == flats
  })
}

test "the doors behind an entrance with a published exception speak only for that entrance" {
  with_depot((Depot { admin, ann, bo, building, doors }) => {
    stairs = add_place(admin, "Elm/12/A")
    publish(admin, building, entrance("front"))
    publish(admin, stairs, entrance("side"))
    all_report([ann, bo], doors[1..], entrance("rear"))
    expect proposed(admin) == [(stairs, entrance("rear"))] and not contradicted(admin).has(building)

    proposal = sites(admin)[0].proposals[0]
    expect proposal.doors.map(door => door.id) == doors[1..]
    expect proposal.replaces is some(note) and json.encode(note.advice) == entrance("side")
  })
}

// The `tips` of a dispute that has one side.
fn one_side(advice: Str, drivers: [Text], weight: Int) -> Text {
  "[\{\"advice\":{advice},\"drivers\":{json.encode(drivers)},\"weight\":{weight}}]"
}

// The dispute of a review that has nothing else, as its place's id, its note and its tips.
fn only_dispute(admin: TestClient, site: Str) -> (Text, Text, Text) {
  review = admin.get("/review")
  expect review.int_at("items.size") == 1 and review.text_at("items.0.site.id") == site
  expect review.json_at("items.0.proposals") == "[]"
  expect review.json_at("items.0.contradictions") == "[]"
  expect review.int_at("items.0.disputes.size") == 1
  (
    review.text_at("items.0.disputes.0.place.id"),
    review.json_at("items.0.disputes.0.temporary_note"),
    review.json_at("items.0.disputes.0.tips"),
  )
}

test "tips against a temporary code are a dispute, until they're dismissed or it's cancelled" {
  with_oak_street((OakStreet { admin, ann, bo, cy, building, .. }) => {
    publish(admin, building, entry("1111"))
    tip(cy.client, building, entry("1111"))
    id = publish_for(admin, building, entry("2222"), "2027-04-01", "2027-04-09").text_at("id")
    note = admin.get("/temporary-notes").json_at("items.0")
    expect sites(admin).is_empty()

    for driver in [ann, bo] { tip(driver.client, building, entry("1111")) }
    expect only_dispute(admin, building)
      == (building, note, one_side(entry("1111"), ["ann", "bo"], 6))
    expect assign_stops(admin, ann.id, [building], "2027-04-01").status() == 200
    expect ann.client.get("/sheets/today").json_at("notes.0.advice") == entry("2222")

    expect admin.post("/places/{building}/dismissals", entry("1111")).status() == 204
    expect sites(admin).is_empty()
    tip(ann.client, building, entry("1111"))
    expect only_dispute(admin, building) == (building, note, one_side(entry("1111"), ["ann"], 3))

    expect admin.delete("/temporary-notes/{id}").status() == 204
    expect sites(admin).is_empty()
  })
}

test "a tip disputes only the note that applies at its place, if it was sent on one of its days" {
  with_oak_street((OakStreet { admin, ann, bo, street, building, flat_1, flat_2, .. }) => {
    _ = publish_for(admin, street, parking("side_street"), "2027-04-01", "2027-04-09")
    publish(admin, flat_2, parking("garage"))
    _ = publish_for(admin, building, entrance("side"), "2027-04-02", "2027-04-09")
    for flat in [flat_1, flat_2] { tip(ann.client, flat, parking("garage")) }
    tip(ann.client, flat_1, entrance("rear"))
    tip(bo.client, flat_1, parking("side_street"))

    note = admin.get("/temporary-notes").json_at("items.0")
    for pause in [day, day * 7, day] {
      expect only_dispute(admin, building)
        == (flat_1, note, one_side(parking("garage"), ["ann"], 3))
      move_clock(pause)
    }

    expect sites(admin).is_empty()
  })
}

test "a temporary note's days are the depot's, for the tips that dispute it too" {
  with_oak_street((OakStreet { admin, ann, bo, street, .. }) => {
    _ = publish_for(admin, street, entrance("side"), "2027-04-02", "2027-04-02")
    note = admin.get("/temporary-notes").json_at("items.0")
    move_clock(5h + 55m)
    tip(ann.client, street, entrance("rear"))
    move_clock(5m)
    tip(bo.client, street, entrance("rear"))

    // The proposal goes by standing notes, and so by both tips.
    review = admin.get("/review")
    expect review.json_at("items.0.proposals.0.proposed.drivers") == `["ann","bo"]`
    expect review.json_at("items.0.disputes.0.temporary_note") == note
    expect review.json_at("items.0.disputes.0.tips") == one_side(entrance("rear"), ["bo"], 3)
  })
}

test "disputes are in the order of contradictions, each with its heaviest side first" {
  with_oak_street((OakStreet { admin, ann, bo, cy, street, building, flat_1, flat_2, .. }) => {
    for advice in [entrance("side"), parking("side_street"), entry("2222")] {
      _ = publish_for(admin, street, advice, "2027-04-01", "2027-04-09")
    }

    for (place, odd, usual) in [
      (flat_2, entrance("front"), entrance("rear")),
      (flat_2, parking("garage"), parking("driveway")),
      (flat_1, entry("0000"), entry("1111")),
      (flat_1, entrance("front"), entrance("rear")),
      (building, parking("garage"), parking("driveway")),
    ] {
      tip(ann.client, place, odd)
      for driver in [bo, cy] { tip(driver.client, place, usual) }
    }

    site = sites(admin)[0]
    expect site.disputes.map(it => it.place.id) == [building, flat_2, flat_1, flat_2, flat_1]
    expect site.disputes.map(it => (it.place, it.tips))
      == site.contradictions.map(it => (it.place, it.tips))
    expect site.disputes[0].tips.map(side => side.drivers) == [["bo", "cy"], ["ann"]]
  })
}

test "a note that's cancelled and published again is disputed only by later tips" {
  with_oak_street((OakStreet { admin, ann, building, flat_1, .. }) => {
    id = publish_for(admin, building, entry("2222"), "2027-04-01", "2027-04-09").text_at("id")
    tip(ann.client, flat_1, entry("1111"))
    expect only_dispute(admin, building).0 == flat_1

    expect admin.delete("/temporary-notes/{id}").status() == 204
    again = publish_for(admin, building, entry("2222"), "2027-04-01", "2027-04-09").text_at("id")
    expect sites(admin).is_empty()

    tip(ann.client, flat_1, entry("1111"))
    note = admin.get("/temporary-notes").json_at("items.0")
    expect again != id and json.decode<TemporaryView>(note).id == again
    expect only_dispute(admin, building) == (flat_1, note, one_side(entry("1111"), ["ann"], 3))
  })
}

test "once a building's temporary note is cancelled, its doors' tips are held to the street's" {
  with_oak_street((OakStreet { admin, ann, bo, cy, street, building, flat_1, flat_2, .. }) => {
    _ = publish_for(admin, street, parking("side_street"), "2027-04-01", "2027-04-09")
    id = publish_for(admin, building, parking("driveway"), "2027-04-01", "2027-04-09").text_at("id")
    on_street = admin.get("/temporary-notes").json_at("items.0")
    tip(ann.client, flat_1, parking("side_street"))
    tip(bo.client, flat_2, parking("garage"))
    tip(cy.client, flat_2, parking("driveway"))

    [site] = sites(admin) else panic("one site")
    expect site.proposals.is_empty() and site.contradictions.is_empty()
    expect site.disputes.map(it => (it.place.id, it.temporary_note.id))
      == [(flat_1, id), (flat_2, id)]
    expect site.disputes.map(it => it.tips.flat_map(side => side.drivers)) == [["ann"], ["bo"]]

    expect admin.delete("/temporary-notes/{id}").status() == 204
    expect only_dispute(admin, building)
      == (flat_2, on_street, one_side(parking("garage"), ["bo"], 3))
    expect dismissed(admin, flat_1) == [false]
    tips = json.decode<Page<PlaceTipView>>(admin.get("/places/{flat_2}/tips").body).items
    expect tips.map(it => (it.driver, it.is_dismissed)).sorted() == [("bo", false), ("cy", true)]
  })
}

test "a dispatcher's tip counts as a driver's does, and so does a disabled driver's" {
  with_oak_street((OakStreet { admin, ann, building, .. }) => {
    tip(ann.client, building, entrance("rear"))
    expect sites(admin).is_empty()
    tip(admin, building, entrance("rear"))
    expect proposed(admin) == [(building, entrance("rear"))]
    support = sites(admin)[0].proposals[0].proposed
    expect support.drivers == ["admin", "ann"] and support.weight == 6

    before = admin.get("/review").body
    expect admin.put("/members/{ann.id}/disabled", `{"disabled":true}`).status() == 204
    expect admin.get("/review").body == before
  })
}

test "a place's tips are listed a page at a time, without those of its doors" {
  with_oak_street((OakStreet { admin, ann, bo, cy, building, flat_1, .. }) => {
    all_report([ann.client, bo.client, cy.client], [building], entrance("rear"))
    tip(ann.client, flat_1, entrance("rear"))
    path = "/places/{building}/tips"
    first = json.decode<Page<PlaceTipView>>(admin.get("{path}?limit=2").body)
    from = first.next else panic("a second page")
    second = json.decode<Page<PlaceTipView>>(admin.get("{path}?limit=2&from={from}").body)
    expect first.items.size == 2 and second.next is none
    expect (first.items + second.items).map(it => it.driver).sorted() == ["ann", "bo", "cy"]
    expect [200, 0, 201].map(limit => admin.get("{path}?limit={limit}").status()) == [200, 400, 400]
  })
}
