import server/scenarios
import ./scenes { add_place, assign_stops, hire, logged_in, with_server }

with scenarios

test "a round keeps its order, and is replaced whole or not at all" {
  with_server(() => {
    admin = logged_in("admin")
    ann = hire(admin, "ann").id
    (house, flat) = (add_place(admin, "Oak/1"), add_place(admin, "Elm/12/A/4"))
    monday = "/members/{ann}/rounds/2027-03-01"
    stop_ids =
      json.decode<RoundView>(assign_stops(admin, ann, [house, flat]).body).stops.map(it => it.id)
    expect stop_ids == [house, flat]

    expect assign_stops(admin, ann, [flat, "nowhere"]).text_at("error") == "unknown_stop"
    expect assign_stops(admin, ann, [flat, add_place(admin, "Elm")]).text_at("error")
      == "street_as_stop"
    expect assign_stops(admin, ann, List.filled(1001, copy flat)).status() == 400
    expect assign_stops(admin, "nobody", [flat]).status() == 404
    expect admin.get(monday).int_at("stops.size") == 2
    expect admin.get("/members/{ann}/rounds/2027-03-02").int_at("stops.size") == 0

    expect assign_stops(admin, ann, []).status() == 200
    expect admin.get(monday).int_at("stops.size") == 0
  })
}
