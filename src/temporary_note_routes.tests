import tasks
import server/scenarios {
  Reply, TestClient, becomes_true, count_files_containing, day, move_clock, stored_rows, wait,
}
import ./note_routes { NotesView }
import ./sheet_routes { SheetView }
import ./scenes {
  OakStreet, Person, add_place, all_report, assign_stops, dismissed, entrance, entry, hire, parking,
  publish, publish_for, restart_in_tokyo, tip, with_oak_street, with_parking_notes, withdraw,
}

with scenarios

// Publishes a temporary note for some days of April, and returns its id.
fn in_april(admin: TestClient, place: Str, advice: Str, first: Int, last: Int) -> Text {
  reply = publish_for(admin, place, advice, april(first), april(last))
  expect reply.status() == 201
  reply.text_at("id")
}

fn april(day_of_month: Int) -> Text { "2027-04-{day_of_month.zero_pad(2)}" }

fn refusal(reply: Reply) -> (Int, Text) { (reply.status(), reply.text_at("error")) }

fn cancel_status(client: TestClient, id: Str) -> Int {
  client.delete("/temporary-notes/{id}").status()
}

// The ids in the dispatcher's list, which is read two at a time.
fn listed(admin: TestClient) -> List<Text> {
  var ids = List<Text>(), from = ""
  loop {
    page = json.decode<Page<TemporaryView>>(admin.get("/temporary-notes?limit=2&from={from}").body)
    ids += page.items.map(it => it.id)
    from = page.next else return ids
  }
}

test "publishing replies with the tidied note, and the standing notes that are its exceptions" {
  with_parking_notes((OakStreet { admin, street, building, next_door, .. }) => {
    publish(admin, next_door, entrance("front"))
    _ = in_april(admin, building, entrance("side"), 5, 9)
    reply = publish_for(admin, street, entrance(" Rear "), april(4), april(9))
    expect reply.status() == 201 and reply.text_at("place.id") == street
    expect reply.json_at("advice") == entrance("rear")
    expect reply.text_at("first_day") == april(4) and reply.text_at("last_day") == april(9)
    expect reply.json_at("exceptions")
      == admin.post("/places/{street}/notes", entrance("rear")).json_at("exceptions")
    expect reply.int_at("exceptions.size") == 1
      and reply.text_at("exceptions.0.from.id") == next_door

    (without_exceptions, _) = reply.body.cut_text(`,"exceptions"`)
    expect admin.get("/temporary-notes").json_at("items.0") == without_exceptions + "}"
  })
}

test "overlaps and bad periods are refused, and the list is by first day" {
  with_parking_notes((OakStreet { admin, ann, street, building, .. }) => {
    detour = parking("side_street")
    first = in_april(admin, street, detour, 5, 9)
    expect refusal(publish_for(admin, street, detour, april(9), april(12))) == (409, "overlap")
    long = publish_for(admin, street, detour, april(10), "2028-03-31").text_at("id")
    other_topic = in_april(admin, street, entrance("rear"), 5, 9)
    other_place = in_april(admin, building, detour, 5, 9)
    expect listed(admin) == [first, other_topic, other_place, long]

    for (from, to) in [
      ("2027-03-31", "2027-04-06"),
      ("2027-04-03", "2027-04-02"),
      ("2027-04-10", "2028-04-01"),
    ] {
      expect refusal(publish_for(admin, street, detour, from, to)) == (400, "bad_period")
    }

    expect publish_for(ann.client, building, detour, april(1), april(2)).status() == 403
    expect ann.client.get("/temporary-notes").status() == 403
    expect cancel_status(ann.client, first) == 403
  })
}

test "a request that's repeated with its idempotency key publishes one note" {
  with_oak_street((OakStreet { admin, building, .. }) => {
    [first, repeat, other] = ["one", "one", "another"].map(key => {
      client = admin.with_header("Idempotency-Key", key)
      publish_for(client, building, parking("garage"), april(1), april(9))
    }) else panic("three replies")

    expect first.status() == 201 and repeat.status() == 201 and repeat.body == first.body
    expect refusal(other) == (409, "overlap") and listed(admin) == [first.text_at("id")]
  })
}

test "a period is checked after the place and the body, and for any dates" {
  with_parking_notes((OakStreet { admin, street, .. }) => {
    rear = entrance("rear")
    expect publish_for(admin, "nowhere", rear, april(3), april(2)).status() == 404
    for bad in [
      publish_for(admin, street, entrance(" "), april(3), april(2)),
      publish_for(admin, street, rear, april(3), april(31)),
    ] {
      expect bad.status() == 400 and bad.text_at("error") != "bad_period"
    }

    for (from, to) in [("0000-01-01", "9999-12-31"), ("9999-12-31", "9999-12-31")] {
      expect refusal(publish_for(admin, street, rear, from, to)) == (400, "bad_period")
    }
  })
}

test "at the depot's midnight, a note leaves the list and can't be cancelled" {
  with_parking_notes((OakStreet { admin, building, next_door, .. }) => {
    ids = [in_april(admin, building, entry("1"), 1, 1), in_april(admin, building, entry("2"), 2, 2)]
    move_clock(5h + 55m)
    expect listed(admin) == ids
    move_clock(5m)
    expect listed(admin) == ids[1..] and cancel_status(admin, ids[0]) == 404
    expect cancel_status(admin, ids[1]) == 204
    expect refusal(publish_for(admin, next_door, entry("3"), april(1), april(2)))
      == (400, "bad_period")
  })
}

test "cancelling removes just that note, and frees its days" {
  with_parking_notes((OakStreet { admin, street, .. }) => {
    rear = entrance("rear")
    (first, second) = (in_april(admin, street, rear, 5, 9), in_april(admin, street, rear, 10, 10))
    expect cancel_status(admin, first) == 204 and cancel_status(admin, "nothing") == 404
    again = in_april(admin, street, rear, 5, 9)
    expect cancel_status(admin, first) == 404 and listed(admin) == [again, second]
  })
}

// Each note that a lookup gives, followed by its last day if it has one.
fn looked_up(client: TestClient, place: Str) -> List<Text> {
  reply = json.decode<NotesView>(client.get("/places/{place}/notes").body)
  reply.notes.map(note => {
    advice = json.encode(note.advice)
    if note.last_day is some(last) { "{advice} until {last}" } else { "{advice}" }
  })
}

test "a lookup gives the nearest note for today, and a last day only for a temporary one" {
  with_parking_notes((OakStreet { admin, ann, street, building, next_door, .. }) => {
    (usual, detour) = (parking("front_curb"), parking("side_street"))
    _ = in_april(admin, street, detour, 2, 3)
    _ = in_april(admin, next_door, parking("driveway"), 3, 3)
    expect not ann.client.get("/places/{building}/notes").contains("last_day")
    for expected in [
      [usual, parking("garage")],
      ["{detour} until {april(3)}", parking("garage")],
      ["{detour} until {april(3)}", "{parking("driveway")} until {april(3)}"],
      [usual, parking("garage")],
    ] {
      for client in [admin, ann.client] {
        expect looked_up(client, building) + looked_up(client, next_door) == expected[..]
      }

      move_clock(day)
    }
  })
}

test "a lookup shows temporary entry instructions only to a dispatcher" {
  with_parking_notes((OakStreet { admin, ann, street, building, .. }) => {
    _ = in_april(admin, street, entry("Code 2222"), 1, 1)
    expect looked_up(admin, building)
      == [parking("front_curb"), "{entry("Code 2222")} until {april(1)}"]
    expect admin.get("/places/{building}/notes").text_at("notes.1.from.id") == street
    expect looked_up(ann.client, building) == [parking("front_curb")]
  })
}

fn assign_days(admin: TestClient, driver: Person, stops: [Text], days: [Int]) {
  for n in days {
    expect assign_stops(admin, driver.id, stops, april(n)).status() == 200
  }
}

// The advice on a driver's sheet, each with its stops, and then each stop's temporary notes.
fn sheet_for(driver: Person, day_of_month: Int) -> List<Text> {
  sheet = json.decode<SheetView>(driver.client.get("/sheets/{april(day_of_month)}").body)
  sheet.notes.map(note => "{json.encode(note.advice)} {note.stops}") + sheet.stops.flat_map(
    stop => stop.temporary.map(it => "{stop.number}: {it.topic.name} until {it.last_day}")
  )
}

test "a sheet has the advice for its own date, until the note has ended" {
  with_parking_notes((OakStreet { admin, ann, street, building, next_door, .. }) => {
    (curb, detour, garage) = (parking("front_curb"), parking("side_street"), parking("garage"))
    reply = publish_for(admin, street, detour, april(5), april(9))
    expect reply.status() == 201 and reply.int_at("exceptions.size") == 1
    expect reply.text_at("exceptions.0.from.id") == next_door
      and reply.json_at("exceptions.0.advice") == garage

    assign_days(admin, ann, [building, next_door], [4, 5, 9, 10])
    usual: List<Text> = ["{curb} [1]", "{garage} [2]"]
    diverted: List<Text> = ["{detour} [1]", "{garage} [2]", "1: parking until 2027-04-09"]
    expect [4, 5, 9, 10].map(n => sheet_for(ann, n)) == [usual, diverted, diverted, usual]
    fifth = ann.client.get("/sheets/2027-04-05")
    expect fifth.json_at("stops.0.temporary") == `[{"topic":"parking","last_day":"2027-04-09"}]`
    expect fifth.json_at("stops.1.temporary") == "[]"

    expect looked_up(ann.client, building) == [curb]
    move_clock(day * 4)
    expect looked_up(ann.client, building) == ["{detour} until 2027-04-09"]
    move_clock(day * 4 + 5h + 55m)
    expect sheet_for(ann, 4) == usual and sheet_for(ann, 5) == diverted
    move_clock(5m)
    expect sheet_for(ann, 5) == usual
  })
}

test "a temporary code is only for its days, and for that day's driver" {
  with_parking_notes((OakStreet { admin, ann, bo, building, flat_1, .. }) => {
    publish(admin, building, entry("Code 1111"))
    _ = in_april(admin, building, entry("Code 2222"), 2, 3)
    assign_days(admin, ann, [flat_1], [1, 2, 3, 4])
    no_code: List<Text> = ["{parking("front_curb")} [1]"]
    usual = no_code + ["{entry("Code 1111")} [1]"]
    temporary = no_code + ["{entry("Code 2222")} [1]", "1: entry until 2027-04-03"]

    move_clock(5h + 55m)
    for today in 1..=4 {
      with_code = if today is 2 | 3 { temporary } else { usual }
      for n in 1..=4 {
        expect sheet_for(ann, n) == if n == today { with_code } else { no_code }
        expect sheet_for(bo, n) == []
      }

      for driver in [ann, bo] {
        for place in [building, flat_1] {
          expect looked_up(driver.client, place) == [parking("front_curb")]
        }
      }

      expect listed(admin).is_empty() == (today == 4)
      move_clock(if today == 1 { 5m } else { day })
    }

    expect becomes_true(2m, () => stored_rows("notes.temporary.rows").is_empty())
  })
}

test "a flat's standing note beats its building's temporary one, and is said once" {
  with_parking_notes((OakStreet { admin, ann, building, next_door, .. }) => {
    flats = ["Oak Street/2//1", "Oak Street/2//2"].map(it => add_place(admin, it))
    _ = in_april(admin, building, parking("garage"), 1, 1)
    _ = in_april(admin, next_door, parking("driveway"), 1, 1)
    publish(admin, flats[0], parking("garage"))
    assign_days(admin, ann, [building, flats[0], flats[1]], [1])
    expected: List<Text> = [
      "{parking("garage")} [1, 2]",
      "{parking("driveway")} [3]",
      "1: parking until 2027-04-01",
      "3: parking until 2027-04-01",
    ]

    expect sheet_for(ann, 1) == expected
    restart_in_tokyo()
    expect sheet_for(ann, 1) == expected
  })
}

test "a standing note that's published meanwhile takes over on cancelling" {
  with_parking_notes((OakStreet { admin, ann, street, building, .. }) => {
    id = in_april(admin, street, parking("side_street"), 1, 9)
    publish(admin, street, parking("loading_bay"))
    assign_days(admin, ann, [building], [1])
    expect sheet_for(ann, 1) == ["{parking("side_street")} [1]", "1: parking until 2027-04-09"]
    expect cancel_status(admin, id) == 204
    expect sheet_for(ann, 1) == ["{parking("loading_bay")} [1]"]
    expect cancel_status(admin, id) == 404
  })
}

test "a flat's temporary code isn't withdrawn, and outlasts its building's standing one" {
  with_oak_street((OakStreet { admin, ann, building, flat_1, flat_2, .. }) => {
    publish(admin, building, entry("1111"))
    _ = in_april(admin, flat_1, entry("2222"), 1, 1)
    assign_days(admin, ann, [flat_1, flat_2, flat_1], [1])
    code: List<Text> = ["{entry("2222")} [1, 3]"]
    temporary: List<Text> = ["1: entry until 2027-04-01", "3: entry until 2027-04-01"]
    expect sheet_for(ann, 1) == code + ["{entry("1111")} [2]"] + temporary

    expect admin.delete("/places/{flat_1}/notes/entry").status() == 404
    withdraw(admin, building, "entry")
    expect sheet_for(ann, 1) == code + temporary
  })
}

test "a stop's temporary notes are in the order of their topics, even if nothing has changed" {
  with_parking_notes((OakStreet { admin, ann, street, building, .. }) => {
    _ = in_april(admin, building, entry("Code 2222"), 1, 2)
    _ = in_april(admin, street, `{"topic":"front_desk","hours":[]}`, 1, 3)
    _ = in_april(admin, building, parking("front_curb"), 1, 5)
    _ = in_april(admin, street, entrance("rear"), 1, 4)
    assign_days(admin, ann, [building], [1, 2])
    temporary: List<Text> = [
      "1: entrance until 2027-04-04",
      "1: parking until 2027-04-05",
      "1: front_desk until 2027-04-03",
      "1: entry until 2027-04-02",
    ]

    expect sheet_for(ann, 1)[4..] == temporary and sheet_for(ann, 2)[3..] == temporary[..3]
  })
}

test "an echo replaces the driver's last tip, and looks to them like any other" {
  with_parking_notes((OakStreet { admin, ann, street, building, .. }) => {
    _ = in_april(admin, street, entrance("rear"), 1, 1)
    tip(ann.client, building, entrance("front"))
    expect dismissed(admin, building) == [false]
    tip(ann.client, building, entrance("Rear"))
    expect dismissed(admin, building) == [true]
    expect ann.client.get("/tips").json_at("items.0.advice") == entrance("rear")

    move_clock(6h)
    expect dismissed(admin, building) == [true]
    tip(ann.client, building, entrance("rear"))
    expect dismissed(admin, building) == [false]
  })
}

test "a detour isn't proposed for good, until it's reported after its last day" {
  with_parking_notes((OakStreet { admin, ann, bo, street, building, .. }) => {
    (three, four) = (add_place(admin, "Oak Street/3"), add_place(admin, "Oak Street/4"))
    detour = parking("side_street")
    all_report([ann.client, bo.client], [building], parking("front_curb"))
    all_report([ann.client, bo.client], [three], detour)
    expect admin.get("/review").text_at("items.0.proposals.0.place.id") == three

    _ = in_april(admin, street, detour, 1, 9)
    expect admin.get("/review").int_at("items.size") == 0
    expect dismissed(admin, three) == [true, true] and dismissed(admin, building) == [false, false]

    move_clock(day * 8)
    all_report([ann.client, bo.client], [four], detour)
    expect admin.get("/review").int_at("items.size") == 0
    move_clock(day)
    expect admin.get("/review").int_at("items.size") == 0

    all_report([ann.client, bo.client], [four], detour)
    review = admin.get("/review")
    expect review.int_at("items.size") == 1 and review.int_at("items.0.proposals.size") == 1
    expect review.text_at("items.0.proposals.0.place.id") == four
    expect review.json_at("items.0.proposals.0.proposed.advice") == detour
    expect review.json_at("items.0.proposals.0.replaces.advice") == parking("front_curb")
    expect not review.contains("last_day")
  })
}

test "a note that's published ahead dismisses nothing, and nor does one that repeats it" {
  with_parking_notes((OakStreet { admin, ann, bo, street, building, .. }) => {
    detour = parking("side_street")
    all_report([ann.client, bo.client], [building], detour)
    _ = in_april(admin, street, detour, 2, 9)
    move_clock(day)
    _ = in_april(admin, building, detour, 2, 9)
    expect dismissed(admin, building) == [false, false]
  })
}

test "a tip that's sent as its temporary note is published is dismissed, whichever is first" {
  with_parking_notes((OakStreet { admin, ann, bo, street, building, .. }) => {
    _ = simulate(
      only: [],
      () => tasks.all(
        () => all_report([ann.client, bo.client], [building], entrance("rear")),
        () => in_april(admin, street, entrance("rear"), 1, 9),
      ),
    )
    expect dismissed(admin, building) == [true, true]
  })
}

test "whatever fails, an acknowledged note is kept, along with its dismissals" {
  set_time_limit(5m)
  with_parking_notes((OakStreet { admin, ann, bo, street, building, .. }) => {
    all_report([ann.client, bo.client], [building], entrance("rear"))
    reply = simulate(() => publish_for(admin, street, entrance("rear"), april(1), april(9)))
    is_saved = not listed(admin).is_empty()
    expect dismissed(admin, building) == [is_saved, is_saved]
    if reply.end is :status(201) { expect is_saved }
  })
}

test "a tip isn't an echo where the note doesn't apply, or the standing one agrees" {
  with_parking_notes((OakStreet { admin, ann, bo, street, building, next_door, .. }) => {
    _ = in_april(admin, street, parking("side_street"), 1, 9)
    _ = in_april(admin, building, parking("front_curb"), 1, 9)
    all_report([ann.client, bo.client], [next_door], parking("side_street"))
    all_report([ann.client, bo.client], [building], parking("front_curb"))
    review = admin.get("/review")
    expect review.int_at("items.size") == 1
      and review.text_at("items.0.proposals.0.place.id") == next_door
    expect review.json_at("items.0.proposals.0.proposed.advice") == parking("side_street")
    expect dismissed(admin, building) == [false, false]
  })
}

test "a note is deleted after the depot's midnight, and erased from the files within a day" {
  set_time_limit(120s)
  with_parking_notes((OakStreet { admin, building, .. }) => {
    _ = in_april(admin, building, entry("Code 3333"), 2, 3)
    kept = stored_rows("notes.temporary.rows")
    _ = in_april(admin, building, entry("Code 2222"), 1, 1)
    move_clock(5h + 55m)
    wait(2m)
    expect stored_rows("notes.temporary.rows").size == 2 and count_files_containing("Code 2222") > 0

    wait(5m)
    expect stored_rows("notes.temporary.rows") == kept
    wait(23h)
    expect count_files_containing("Code 2222") == 0
  })
}

test "all the notes that ended while the service was down are deleted" {
  with_parking_notes((OakStreet { admin, street, building, next_door, .. }) => {
    _ = in_april(admin, street, entry("Code 3333"), 1, 30)
    kept = stored_rows("notes.temporary.rows")

    // These take more than one change to remove.
    for place in [building, next_door] {
      for advice in [entrance("rear"), entry("Code 2222")] {
        for n in 1..=29 { _ = in_april(admin, place, advice, n, n) }
      }
    }

    restart_in_tokyo(pause: day * 29)
    expect becomes_true(5s, () => stored_rows("notes.temporary.rows") == kept)
  })
}

test "of two dispatchers who publish for the same day together, just one succeeds" {
  with_parking_notes((OakStreet { admin, street, .. }) => {
    both = [admin, hire(admin, "dee", "dispatcher").client]
    statuses = simulate(only: [], () => tasks.map_index(2, n => {
      publish_for(both[n], street, entrance("rear"), april(1 + n), april(2 + n)).status()
    }))

    expect statuses.sorted() == [201, 409] and listed(admin).size == 1
  })
}
