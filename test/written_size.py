#!/usr/bin/env python3
"""Replaces a code in a building of the written size, reviews it, and then takes it past that size."""
from support.server import Server
from support.towers import WRITTEN_SIZE, Depot, desk, entry, is_too_large, timed

with Server() as server:
    depot = Depot(server)
    tower, doors = depot.add_tower(1, WRITTEN_SIZE)
    depot.tip(doors, [entry("old")] * 4)
    depot.publish(tower, entry("old"))
    timed(depot.admin, "POST", f"/places/{tower}/notes", entry("new"))
    assert depot.review() == []

    # Each tip is shown twice, once against either note.
    depot.publish(tower, desk(30))
    depot.publish_from_today(tower, desk(29))
    depot.tip(doors, [desk(31 + n) for n in range(4)])
    [site] = depot.review()
    assert not is_too_large(site)
    for listed in (site["contradictions"], site["disputes"]):
        assert [len(it["tips"]) for it in listed] == [4] * WRITTEN_SIZE

    depot.tip(doors, [entry(n) for n in range(4)])
    [site] = depot.review()
    assert site["site"]["id"] == tower and is_too_large(site)
