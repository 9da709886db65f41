#!/usr/bin/env python3
"""Puts a tower of 1000 doors, with the longest names and advice, through every route that grows."""
from concurrent.futures import ThreadPoolExecutor

from support.server import Server
from support.towers import date_in, desk, entry, longest, timed, wait_out_midnight

DOORS = 1000
DESK = desk()

with Server() as server, ThreadPoolExecutor(8) as pool:
    admin = server.log_in("admin")
    ann_id, ann = server.hire(admin, "ann")
    _, bo = server.hire(admin, "bo")
    address = {"street": longest("Elm"), "building": longest(12)}
    tower = admin("POST", "/places", address, 201)["id"]

    def add_door(number):
        inside = {"entrance": longest(number % 10), "apartment": longest(number)}
        door = admin("POST", "/places", {**address, **inside}, 201)["id"]
        for driver in (ann, bo):
            for advice in (DESK, entry(number)):
                driver("POST", f"/places/{door}/tips", advice, 204)
        return door

    doors = list(pool.map(add_door, range(DOORS)))

    # The desk's hours are lifted to the tower, and each door has a code of its own.
    [site] = timed(admin, "GET", "/review?limit=200")["items"]
    assert len(site["proposals"]) == 1 + DOORS
    timed(admin, "POST", f"/places/{tower}/notes", DESK)
    list(pool.map(lambda n: admin("POST", f"/places/{doors[n]}/notes", entry(n)), range(DOORS)))
    assert admin("GET", "/review")["items"] == []
    assert len(timed(admin, "POST", f"/places/{tower}/notes", entry("lobby"))["exceptions"]) == DOORS

    # Every door's code is now an exception, and an entrance's first note outdates its doors' hours.
    stairs = admin("POST", "/places", {**address, "entrance": longest(0)})["id"]
    timed(admin, "POST", f"/places/{stairs}/notes", {"topic": "front_desk", "hours": []})
    assert timed(admin, "GET", "/review")["items"] == []

    # The stops are assigned for tomorrow too, in case this runs over midnight.
    for ahead in (0, 1):
        timed(admin, "PUT", f"/members/{ann_id}/rounds/{date_in(ahead)}", {"stops": doors})
    assert len(timed(ann, "GET", "/sheets/today")["notes"]) == 2 + DOORS

    # Both sent each door's code, but the doors are only Ann's stops. The first page is of the doors
    # behind `stairs`, whose hours have changed.
    for driver, of_code in ((ann, "same"), (bo, None)):
        tips = timed(driver, "GET", "/tips?limit=200")["items"]
        assert len(tips) == 200
        marks = {(tip["topic"], tip.get("note_says")) for tip in tips}
        assert marks == {("entry", of_code), ("front_desk", "different")}, marks

    timed(admin, "POST", f"/places/{tower}/dismissals", DESK, 204)
    timed(admin, "DELETE", f"/places/{tower}/notes/front_desk", None, 204)

    # A note for today has to be asked for and saved on the same date.
    wait_out_midnight(20)

    def for_one_day(place, advice, ahead):
        body = {"advice": advice, "first_day": date_in(ahead), "last_day": date_in(ahead)}
        return "POST", f"/places/{place}/temporary-notes", body, 201

    # The tower has temporary hours for every day that's allowed, and a code for today. Today's hours
    # make echoes of a fresh tip at each door.
    list(pool.map(lambda door: bo("POST", f"/places/{door}/tips", DESK, 204), doors))
    timed(admin, *for_one_day(tower, DESK, 0))
    tips = admin("GET", f"/places/{doors[1]}/tips")["items"]
    assert {tip["is_dismissed"] for tip in tips if tip["advice"]["topic"] == "front_desk"} == {True}
    code = timed(admin, *for_one_day(tower, entry("today"), 0))
    assert len(code["exceptions"]) == DOORS
    list(pool.map(lambda n: admin(*for_one_day(tower, DESK, n)), range(1, 366)))

    # The doors behind `stairs` keep its hours, and every door keeps its code.
    stops = timed(ann, "GET", "/sheets/today")["stops"]
    assert sum(len(stop["temporary"]) for stop in stops) == DOORS - DOORS // 10
    assert len(timed(admin, "GET", "/temporary-notes?limit=200")["items"]) == 200
    timed(admin, "DELETE", f"/temporary-notes/{code['id']}", None, 204)

    # A page of the largest tips is still full. It starts with the 100 doors behind `stairs`.
    list(pool.map(lambda door: admin("POST", f"/places/{door}/tips", DESK, 204), doors))
    timed(admin, "POST", f"/places/{tower}/notes", DESK)
    tips = timed(admin, "GET", "/tips?limit=200")["items"]
    assert [tip["note_says"] for tip in tips] == ["different"] * 100 + ["same"] * 100
