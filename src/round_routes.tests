import tasks
import time
import server/scenarios {
  TestClient, becomes_true, checkpoint, day, kill, move_clock, start, stored_rows, wait,
}
import ./scenes { add_place, assign_stops, entrance, hire, logged_in, publish, with_server }

with scenarios

test "a round keeps its order, and is replaced whole or not at all" {
  with_server(() => {
    admin = logged_in("admin")
    ann = hire(admin, "ann").id
    (house, flat) = (add_place(admin, "Oak/1"), add_place(admin, "Elm/12/A/4"))
    monday = "/members/{ann}/rounds/2027-03-01"
    stop_ids =
      json.decode<RoundView>(assign_stops(admin, ann, [house, flat]).body).stops.map(it => it.id)
    expect stop_ids == [house, flat]

    expect assign_stops(admin, ann, [flat, "nowhere"]).text_at("error") == "unknown_stop"
    expect assign_stops(admin, ann, [flat, add_place(admin, "Elm")]).text_at("error")
      == "street_as_stop"
    expect assign_stops(admin, ann, List.filled(1001, copy flat)).status() == 400
    expect assign_stops(admin, "nobody", [flat]).status() == 404
    expect admin.get(monday).int_at("stops.size") == 2
    expect admin.get("/members/{ann}/rounds/2027-03-02").int_at("stops.size") == 0

    expect assign_stops(admin, ann, []).status() == 200
    expect admin.get(monday).int_at("stops.size") == 0
  })
}

fn set_clock(to: Moment) { move_clock(to - Moment.from_ms(checkpoint().at)) }

// Restarts the server in each of a few zones, and returns the time when 2027-04-01 ends there.
fn midnight_in_each_zone() -> Moment {
  (name, midnight) = each(
    ("UTC", "2027-04-02T00:00:00Z"),
    ("Europe/Berlin", "2027-04-01T22:00:00Z"),
    ("Pacific/Kiritimati", "2027-04-01T10:00:00Z"),
    ("Pacific/Pago_Pago", "2027-04-02T11:00:00Z"),
  )
  kill()
  start(["TIME_ZONE={name}"])
  time.parse(midnight) else panic("a time")
}

// How many stops the dispatcher and the driver are each shown.
fn stop_counts(admin: TestClient, driver: TestClient, id: Str, date: Str) -> (Int, Int) {
  (
    admin.get("/members/{id}/rounds/{date}").int_at("stops.size"),
    driver.get("/sheets/{date}").int_at("stops.size"),
  )
}

test "a round can't be read or set once it's 90 days old at the depot" {
  with_server(() => {
    set_clock(midnight_in_each_zone() - 1m)
    admin = logged_in("admin")
    ann = hire(admin, "ann")
    house = add_place(admin, "Oak/1")
    publish(admin, house, entrance("rear"))
    expect assign_stops(admin, ann.id, [house], "2027-01-02").status() == 200
    expect stop_counts(admin, ann.client, ann.id, "2027-01-02") == (1, 1)
    refused = assign_stops(admin, ann.id, [house], "2027-01-01")
    expect refused.status() == 400 and refused.text_at("error") == "round_too_old"

    move_clock(1m)
    expect stop_counts(admin, ann.client, ann.id, "2027-01-02") == (0, 0)
    expect ann.client.get("/sheets/2027-01-02").int_at("notes.size") == 0
    expect assign_stops(admin, ann.id, [house], "2027-01-02").text_at("error") == "round_too_old"
  })
}

test "a round's age is checked last, and for any date" {
  with_server(() => {
    admin = logged_in("admin")
    ann = hire(admin, "ann").id
    house = add_place(admin, "Oak/1")
    long_ago = each("2026-12-01", "0000-01-01")
    expect assign_stops(admin, "nobody", [house], long_ago).status() == 404
    expect assign_stops(admin, ann, ["nowhere"], long_ago).text_at("error") == "unknown_stop"
    expect assign_stops(admin, ann, [add_place(admin, "Oak")], long_ago).text_at("error")
      == "street_as_stop"
    expect assign_stops(admin, ann, [], long_ago).text_at("error") == "round_too_old"
    expect assign_stops(admin, ann, [house], "9999-12-31").status() == 200
  })
}

test "a round is deleted once it's 90 days old at the depot, and later ones stay as they were set" {
  with_server(() => {
    set_clock(midnight_in_each_zone() - 3m)
    admin = logged_in("admin")
    ann = hire(admin, "ann").id
    (house, flat) = (add_place(admin, "Oak/1"), add_place(admin, "Elm/12/A/4"))
    later = ["2027-01-03", "2027-04-01", "2027-12-24"]
    as_set = later.map(date => assign_stops(admin, ann, [house, flat], date).body)
    kept = stored_rows("rounds.rows")
    _ = assign_stops(admin, ann, [house], "2027-01-02")
    wait(2m)
    expect stored_rows("rounds.rows").size == 4

    wait(3m)
    expect stored_rows("rounds.rows") == kept
    kill()
    start([])
    expect stored_rows("rounds.rows") == kept
    expect later.map(date => admin.get("/members/{ann}/rounds/{date}").body) == as_set
  })
}

test "all the rounds that grew too old while the service was down are deleted" {
  with_server(() => {
    admin = logged_in("admin")
    house = add_place(admin, "Oak/1")
    drivers = ["ann", "bo"].map(name => hire(admin, name).id)
    for driver in drivers {
      expect assign_stops(admin, driver, [house], "2027-03-02").status() == 200
    }

    kept = stored_rows("rounds.rows")

    // These take more than one change to remove.
    first = time.Date { year: 2027, month: 1, day: 1 }
    for date in first.through(time.Date { ..first, month: 3 }) {
      for driver in drivers {
        expect assign_stops(admin, driver, [house], "{date}").status() == 200
      }
    }

    kill()
    move_clock(day * 90)
    start([])
    expect becomes_true(5s, () => stored_rows("rounds.rows") == kept)
  })
}

test "whatever fails, an old round is deleted, and one that's set meanwhile is kept" {
  set_time_limit(5m)
  with_server(() => {
    admin = logged_in("admin")
    ann = hire(admin, "ann")
    house = add_place(admin, "Oak/1")
    for date in ["2026-12-02", "2026-12-03"] {
      expect assign_stops(admin, ann.id, [house], date).status() == 200
    }

    move_clock(day)
    (assigned, _) =
      simulate(() => tasks.all(() => assign_stops(admin, ann.id, [house]), () => wait(61s)))
    wait(3m)
    (today, _) = stop_counts(admin, ann.client, ann.id, "2027-03-01")
    if assigned.end is :status(200) { expect today == 1 }
    expect stop_counts(admin, ann.client, ann.id, "2026-12-03") == (1, 1)
    expect stored_rows("rounds.rows").size == 1 + today
  })
}
