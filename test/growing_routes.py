#!/usr/bin/env python3
"""Puts a tower of 1000 doors, with the longest names and advice, through every route that grows."""
from support.server import Server
from support.towers import Depot, date_in, desk, each, entry, longest, timed, wait_out_midnight

DOORS = 1000
DESK = desk()

with Server() as server:
    depot = Depot(server)
    admin, (ann, bo, *_) = depot.admin, depot.drivers
    tower, doors = depot.add_tower(12, DOORS)

    def visit(number):
        for driver in (ann, bo):
            for advice in (DESK, entry(number)):
                driver("POST", f"/places/{doors[number]}/tips", advice, 204)

    each(visit, range(DOORS))

    # The desk's hours are lifted to the tower, and each door has a code of its own.
    [site] = depot.review(limit=200)
    assert len(site["proposals"]) == 1 + DOORS
    timed(admin, "POST", f"/places/{tower}/notes", DESK)
    each(lambda n: depot.publish(doors[n], entry(n)), range(DOORS))
    assert depot.review() == []
    assert len(timed(admin, "POST", f"/places/{tower}/notes", entry("lobby"))["exceptions"]) == DOORS

    # Every door's code is now an exception, and an entrance's first note outdates its doors' hours.
    entrances = admin("GET", f"/places/{tower}/places")["items"]
    [stairs] = [it["id"] for it in entrances if it["address"]["entrance"] == longest(0)]
    timed(admin, "POST", f"/places/{stairs}/notes", {"topic": "front_desk", "hours": []})
    assert depot.review() == []

    # The stops are assigned for tomorrow too, in case this runs over midnight.
    [ann_id] = [it["id"] for it in admin("GET", "/members")["items"] if it["name"] == "ann"]
    for ahead in (0, 1):
        timed(admin, "PUT", f"/members/{ann_id}/rounds/{date_in(ahead)}", {"stops": doors})
    assert len(timed(ann, "GET", "/sheets/today")["notes"]) == 2 + DOORS

    # Both sent each door's code, but the doors are only Ann's stops. The first page is of the doors
    # behind `stairs`, whose hours have changed.
    for driver, of_code in ((ann, "same"), (bo, None)):
        tips = timed(driver, "GET", "/tips?limit=200")["items"]
        assert len(tips) == 200
        said = {(tip["topic"], tip.get("note_says")) for tip in tips}
        assert said == {("entry", of_code), ("front_desk", "different")}, said

    timed(admin, "POST", f"/places/{tower}/dismissals", DESK, 204)
    timed(admin, "DELETE", f"/places/{tower}/notes/front_desk", None, 204)

    # A note for today has to be asked for and saved on the same date.
    wait_out_midnight(20)

    def for_one_day(place, advice, ahead):
        body = {"advice": advice, "first_day": date_in(ahead), "last_day": date_in(ahead)}
        return "POST", f"/places/{place}/temporary-notes", body, 201

    # The tower has temporary hours for every day that's allowed, and a code for today. Today's hours
    # make echoes of a fresh tip at each door.
    each(lambda door: bo("POST", f"/places/{door}/tips", DESK, 204), doors)
    timed(admin, *for_one_day(tower, DESK, 0))
    tips = admin("GET", f"/places/{doors[1]}/tips")["items"]
    assert {tip["is_dismissed"] for tip in tips if tip["advice"]["topic"] == "front_desk"} == {True}
    code = timed(admin, *for_one_day(tower, entry("today"), 0))
    assert len(code["exceptions"]) == DOORS
    each(lambda n: admin(*for_one_day(tower, DESK, n)), range(1, 366))

    # The doors behind `stairs` keep its hours, and every door keeps its code.
    stops = timed(ann, "GET", "/sheets/today")["stops"]
    assert sum(len(stop["temporary"]) for stop in stops) == DOORS - DOORS // 10
    assert len(timed(admin, "GET", "/temporary-notes?limit=200")["items"]) == 200
    timed(admin, "DELETE", f"/temporary-notes/{code['id']}", None, 204)

    # A page of the largest tips is still full. It starts with the 100 doors behind `stairs`.
    each(lambda door: admin("POST", f"/places/{door}/tips", DESK, 204), doors)
    timed(admin, "POST", f"/places/{tower}/notes", DESK)
    tips = timed(admin, "GET", "/tips?limit=200")["items"]
    assert [tip["note_says"] for tip in tips] == ["different"] * 100 + ["same"] * 100
