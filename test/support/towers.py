"""Builds large buildings, with the longest names and advice."""
import time
from concurrent.futures import ThreadPoolExecutor

# NOTES.md promises room for this many doors, with four tips each.
WRITTEN_SIZE = 4000
DAYS = ["mon", "tue", "wed", "thu", "fri", "sat", "sun"]


def longest(text, size=200, fill="x"):
    return str(text).rjust(size, fill)


def entry(text, fill="x"):
    return {"topic": "entry", "instructions": longest(text, 1000, fill)}


def desk(minutes=30):
    """Returns 50 shifts, which each last that long."""
    shifts = [(DAYS[n % 7], f"{n // 7:02}") for n in range(50)]
    hours = [{"day": day, "from": f"{hour}:00", "to": f"{hour}:{minutes}"} for day, hour in shifts]
    return {"topic": "front_desk", "hours": hours}


def date_in(days):
    return time.strftime("%F", time.gmtime(time.time() + days * 86400))


def timed(client, method, path, *rest):
    began = time.monotonic()
    reply = client(method, path, *rest)
    print(f"{time.monotonic() - began:6.3f} s  {method} {path[:60]}", flush=True)
    return reply


def wait_out_midnight(seconds):
    """Makes sure that the date stays the same for that long."""
    until_midnight = -time.time() % 86400
    if until_midnight < seconds:
        time.sleep(until_midnight + 1)


def each(work, items):
    with ThreadPoolExecutor(8) as pool:
        return list(pool.map(work, items))


class Depot:
    """Has four drivers, and on its last street a house with a contradiction."""

    def __init__(self, server):
        self.admin = server.log_in("admin")
        self.hire = lambda name: server.hire(self.admin, name)
        self.drivers = [self.hire(name) for name in ("ann", "bo", "cy", "di")]
        self.house = self.admin("POST", "/places", {"street": "zz", "building": "1"}, 201)["id"]
        self.tip([self.house], [desk(31), desk(32)])

    def add_tower(self, number, size, name=longest):
        """Returns the ids of the building and of its flats, which are behind ten entrances."""
        address = {"street": name("Elm"), "building": name(number)}

        def add(**inside):
            return self.admin("POST", "/places", {**address, **inside}, 201)["id"]

        return add(), each(lambda n: add(entrance=name(n % 10), apartment=name(n)), range(size))

    def tip(self, doors, advice):
        """Has each driver send their piece of the advice about every door."""

        def visit(door):
            for driver, piece in zip(self.drivers, advice):
                driver("POST", f"/places/{door}/tips", piece, 204)

        each(visit, doors)

    def publish(self, place, advice):
        return self.admin("POST", f"/places/{place}/notes", advice)

    def publish_from_today(self, place, advice):
        wait_out_midnight(20)
        body = {"advice": advice, "first_day": date_in(0), "last_day": date_in(9)}
        return self.admin("POST", f"/places/{place}/temporary-notes", body, 201)

    def review(self, limit=1):
        """Reads every page, and returns the items before the house's, which has to come last."""
        items, cursor = [], ""
        while cursor is not None:
            page = timed(self.admin, "GET", f"/review?limit={limit}&from={cursor}")
            items += page["items"]
            cursor = page["next"]
        house = items.pop()
        assert house["site"]["id"] == self.house and len(house["contradictions"]) == 1
        return items


def is_too_large(item):
    if "too_large" not in item:
        return False
    assert item["too_large"] is True
    assert item["proposals"] == item["contradictions"] == item["disputes"] == []
    return True
