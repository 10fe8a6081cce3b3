#!/usr/bin/env python3
# Reaches the two limits on entries: one account's 5,000 for a flock, and a plant's 1,000 for a day.
from collections import Counter
from concurrent.futures import ThreadPoolExecutor
from fractions import Fraction

from harness import Server


def fill_quota(meg, grower):
    """An account that makes all of its entries for a flock doesn't stop a plant from making its own."""
    plant, date = meg.add_account("plant", "plant"), "2025-04-01"
    manager = meg.add_account("max", "manager")  # Nobody else can make so many in one day.
    placement = {"grower": grower.id, "house": "south", "placed_on": date, "chicks": 100}
    flock = "/flocks/" + meg.call("POST", "/flocks", placement)["id"]
    feed = {"date": date, "kg": 2_000, "note": "\N{CHICKEN}" * 500}
    with ThreadPoolExecutor(16) as pool:
        list(pool.map(lambda _: manager.call("POST", f"{flock}/feed", feed), range(5_000)))
    assert manager.call("POST", f"{flock}/feed", feed, [409])["error"] == "too_many_entries"

    load = plant.call("POST", f"{flock}/deliveries", {"date": date, "birds": 1, "kg": 0.75})
    assert meg.call("GET", flock)["conversion"] == Fraction("13333333.333")
    assert len(plant.timed("GET", f"{flock}/entries")["items"]) == 1

    plant.timed("POST", f"{flock}/deliveries", {"date": date, "birds": 99, "kg": 693})
    stray = {"date": "2025-04-02", "birds": 1, "kg": 2}
    assert plant.timed("POST", f"{flock}/deliveries", stray, [409])["error"] == "flock_finished"
    plant.timed("POST", f"/entries/{load['id']}/void", {"reason": "the scale was off"})


def flood(meg, grower):
    """A plant that posts to many flocks at once is stopped at just 1,000 loads for the day."""
    flooder, date = meg.add_account("flooder", "plant"), "2025-04-01"

    def days_of_accepted_loads(i):
        placement = {"grower": grower.id, "house": f"west {i}", "placed_on": date, "chicks": 100}
        flock, days = meg.call("POST", "/flocks", placement)["id"], []
        for _ in range(2_001):  # It may run over midnight.
            load = flooder.call("POST", f"/flocks/{flock}/deliveries", {"date": date, "birds": 1, "kg": 2}, [201, 429])
            if load.get("error") == "daily_limit":
                break
            days.append(load["at"][:10])
        return days

    with ThreadPoolExecutor(16) as pool:
        by_day = Counter(day for days in pool.map(days_of_accepted_loads, range(16)) for day in days)
    assert max(by_day.values()) == 1_000


def main():
    with Server() as server:
        meg = server.log_in("meg")
        grower = meg.add_account("ann", "grower")
        fill_quota(meg, grower)
        flood(meg, grower)


main()
