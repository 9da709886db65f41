#!/usr/bin/env python3
"""Reviews buildings at the written size and past it, and decides about them. It takes some minutes.

Run it after `stet build`. Any arguments pick the cases to run.
"""
import os
import sys
import tempfile
from pathlib import Path

TOP = Path(__file__).resolve().parent.parent
sys.path.insert(0, str(TOP / "test"))
os.environ.setdefault("PROGRAM", str(TOP / "tmp/main"))
os.environ.setdefault("PORT", "8099")

from support.server import Server
from support.towers import WRITTEN_SIZE, Depot, desk, entry, is_too_large, timed


def differing_hours(depot):
    for number, size in enumerate([WRITTEN_SIZE, 10_000]):
        tower, doors = depot.add_tower(number, size)
        depot.publish(tower, desk())
        depot.tip(doors, [desk(31 + n) for n in range(4)])

    written, larger = depot.review()
    assert len(written["contradictions"]) == WRITTEN_SIZE
    assert is_too_large(larger) or len(larger["contradictions"]) == 10_000


def short_texts(depot):
    _, doors = depot.add_tower(1, 10_000, name=str)
    depot.tip(doors, [{"topic": "entrance", "use": use} for use in ("front", "rear", "side", "b")])
    [tower] = depot.review()
    assert len(tower["contradictions"]) == 10_000


def decisions(depot):
    tower, doors = depot.add_tower(1, WRITTEN_SIZE)
    code = entry("old")
    for decision in [
        ("POST", f"/places/{tower}/notes", {"topic": "entry", "instructions": "new"}),
        ("DELETE", f"/places/{tower}/notes/entry", None, 204),
        ("POST", f"/places/{tower}/dismissals", code, 204),
    ]:
        depot.tip(doors, [code] * 4)
        depot.publish(tower, code)
        timed(depot.admin, *decision)
        assert depot.review() == []


for case in [differing_hours, short_texts, decisions]:
    if case.__name__ in sys.argv or len(sys.argv) == 1:
        print(case.__name__, flush=True)
        with tempfile.TemporaryDirectory() as folder:
            os.chdir(folder)
            with Server() as server:
                case(Depot(server))
