#!/usr/bin/env python3
"""Reviews buildings at the written size and past it, and decides about them. It takes some minutes.

Run it after `stet build`. Any arguments pick the cases to run.
"""
import os
import sys
import tempfile
from pathlib import Path

TOP = Path(__file__).resolve().parent.parent
sys.path.insert(0, str(TOP / "test"))
os.environ.setdefault("PROGRAM", str(TOP / "tmp/main"))
os.environ.setdefault("PORT", "8099")

from support.server import Server
from support.towers import WRITTEN_SIZE, Depot, desk, each, entry, is_too_large, longest, timed


def differing_hours(depot):
    for number, size in enumerate([WRITTEN_SIZE, 10_000]):
        tower, doors = depot.add_tower(number, size)
        depot.publish(tower, desk())
        depot.tip(doors, [desk(31 + n) for n in range(4)])

    written, larger = depot.review()
    assert len(written["contradictions"]) == WRITTEN_SIZE
    assert is_too_large(larger) or len(larger["contradictions"]) == 10_000


def short_texts(depot):
    _, doors = depot.add_tower(1, 10_000, name=str)
    depot.tip(doors, [{"topic": "entrance", "use": use} for use in ("front", "rear", "side", "b")])
    [tower] = depot.review()
    assert len(tower["contradictions"]) == 10_000


def decisions(depot):
    tower, doors = depot.add_tower(1, WRITTEN_SIZE)
    code = entry("old")
    for decision in [
        ("POST", f"/places/{tower}/notes", {"topic": "entry", "instructions": "new"}),
        ("DELETE", f"/places/{tower}/notes/entry", None, 204),
        ("POST", f"/places/{tower}/dismissals", code, 204),
    ]:
        depot.tip(doors, [code] * 4)
        depot.publish(tower, code)
        timed(depot.admin, *decision)
        assert depot.review() == []


def escaped_texts(depot):
    """JSON takes six bytes for each NUL, and every door has notes of its own."""
    tower, doors = depot.add_tower(1, WRITTEN_SIZE, name=lambda text: longest(text, fill="\0"))
    old, new, detour = (entry(text, fill="\0") for text in ("old", "new", "detour"))
    depot.tip(doors, [old] * 4)
    depot.publish(tower, old)
    timed(depot.admin, "POST", f"/places/{tower}/notes", new)

    each(lambda door: (depot.publish(door, new), depot.publish_from_today(door, detour)), doors)
    depot.tip(doors, [entry(n, fill="\0") for n in range(4)])
    [site] = depot.review()
    assert len(site["contradictions"]) == len(site["disputes"]) == WRITTEN_SIZE
    reply = timed(depot.admin, "POST", f"/places/{tower}/notes", old)
    assert len(reply["exceptions"]) == len(reply["temporary_notes"]) == WRITTEN_SIZE


def in_a_row(depot):
    """One page can't hold them all."""
    for number in range(4):
        tower, doors = depot.add_tower(number, WRITTEN_SIZE)
        depot.publish(tower, desk(30))
        depot.publish_from_today(tower, desk(29))
        depot.tip(doors, [desk(31 + n) for n in range(4)])

    assert [len(site["disputes"]) for site in depot.review(limit=200)] == [WRITTEN_SIZE] * 4


def growing(depot):
    """Short tips against long notes make the largest reply for their size. No size may fail."""
    tower, doors = depot.add_tower(1, 90_000, name=str)
    depot.publish(tower, desk(30))
    depot.publish_from_today(tower, desk(29))
    for start in range(0, len(doors), 15_000):
        depot.drivers = [depot.hire(f"driver{start}")]  # One driver can't have that many tips.
        depot.tip(doors[start : start + 15_000], [{"topic": "front_desk", "hours": []}])
        [site] = depot.review()
        assert is_too_large(site) or len(site["disputes"]) == start + 15_000


for case in [differing_hours, short_texts, decisions, escaped_texts, in_a_row, growing]:
    if case.__name__ in sys.argv or len(sys.argv) == 1:
        print(case.__name__, flush=True)
        with tempfile.TemporaryDirectory() as folder:
            os.chdir(folder)
            with Server() as server:
                case(Depot(server))
