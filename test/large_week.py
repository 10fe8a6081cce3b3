#!/usr/bin/env python3
# Settles and corrects a very large week, and compares each flock's pay with a slow model in exact
# fractions. It then checks each adjustment's changes, pays the week out, and checks each payout.
import math
import os
import random
from collections import Counter
from concurrent.futures import ThreadPoolExecutor
from fractions import Fraction
from functools import cache, partial

from harness import Server, changes_of

FLOCKS = int(os.environ.get("FLOCKS", 5_000))
GROWERS = max(20, FLOCKS // 400)  # There are enough of each to stay under the daily limit.
PLANTS = FLOCKS // 900 + 1
WEEK = "2025-03-03"
RATES = {"base_per_kg": 0.1875, "bonus_per_kg_saved": 0.1125, "max_bonus_per_kg": 0.02}


def raise_flock(meg, growers, plants, seed):
    """Records a flock. Now and then it's a bird short, or has no feed logged."""
    rng = random.Random(seed)
    grower = rng.choice(growers)
    chicks, deaths = rng.randrange(15_000, 30_000), rng.randrange(1, 1_500)
    received = chicks - deaths - (rng.random() < 0.05)
    weight = Fraction(received * rng.randrange(2_200, 3_200), 1000)
    feed = 0 if rng.random() < 0.02 else Fraction(round(weight * rng.randrange(1_500, 2_000)), 1000)

    placement = {"grower": grower.id, "house": f"house {seed}", "placed_on": "2025-01-20", "chicks": chicks}
    flock = meg.call("POST", "/flocks", placement)["id"]
    grower.call("POST", f"/flocks/{flock}/deaths", {"date": "2025-02-01", "birds": deaths})
    if feed:
        grower.call("POST", f"/flocks/{flock}/feed", {"date": "2025-02-01", "kg": float(feed)})
    load = {"date": f"2025-03-0{rng.randrange(3, 10)}", "birds": received, "kg": float(weight)}
    plants[seed % PLANTS].call("POST", f"/flocks/{flock}/deliveries", load)
    missing = chicks - deaths - received
    return {"id": flock, "grower": grower.id, "missing": missing, "feed": feed, "weight": weight}


def to_cent(amount):
    return Fraction(math.floor(amount * 100 + Fraction(1, 2)), 100)


def expected_pay(flocks):
    rates = {name: Fraction(str(rate)) for name, rate in RATES.items()}
    reconciled = [flock for flock in flocks if flock["missing"] == 0]

    @cache
    def average_without(grower):
        others = [flock for flock in reconciled if flock["grower"] != grower and flock["feed"]]
        return sum(flock["feed"] for flock in others) / sum(flock["weight"] for flock in others)

    def pay(flock):
        weight = flock["weight"]
        lead = average_without(flock["grower"]) - flock["feed"] / weight if flock["feed"] else 0
        bonus_per_kg = min(max(lead, 0) * rates["bonus_per_kg_saved"], rates["max_bonus_per_kg"])
        return to_cent(weight * rates["base_per_kg"]) + to_cent(weight * bonus_per_kg)

    return {flock["id"]: pay(flock) for flock in reconciled}


def actual_pay(meg):
    paid = Counter()
    for payment in meg.listed("/payments"):
        paid[payment["flock"]] += payment["amount"]
    return dict(paid)


def check_changes(meg):
    """Each adjustment lists what differs from its flock's last statement, and that adds up to its amount."""
    names = ["base_per_kg", "bonus_per_kg_saved", "max_bonus_per_kg", "other_growers", "average", "base", "bonus"]
    last, adjustments = {}, 0
    for payment in reversed(meg.listed("/payments")):
        if payment["kind"] == "adjustment":
            was, now = ({**it["statement"], **it["statement"]["rates"]} for it in (last[payment["flock"]], payment))
            changes = changes_of(payment)
            assert changes == [(name, was[name], now[name]) for name in names if was[name] != now[name]]
            assert payment["amount"] == sum(new - old for name, old, new in changes if name in ("base", "bonus"))
            adjustments += 1
        else:
            assert "changes" not in payment
        last[payment["flock"]] = payment
    assert adjustments > 0


def pay_out(meg, growers):
    """Pays everyone, and one grower again after a bounce. Each payment is then covered just once."""
    lent = {grower.id: 10_000_000 if i % 2 else 300 for i, grower in enumerate(growers)}
    for grower, amount in lent.items():
        meg.call("POST", "/advances", {"grower": grower, "amount": amount, "note": "\N{CHICKEN}" * 500})
    meg.run_pay()
    bounced = meg.listed("/payouts")[0]
    meg.timed("POST", f"/payouts/{bounced['id']}/void", {"reason": "it bounced"})
    assert meg.run_pay()["total"] == bounced["amount"]

    covered = []
    for payout in meg.listed("/payouts"):
        payments = meg.listed("/payments", f"payout={payout['id']}")
        owed = sum(payment["amount"] for payment in payments)
        assert payout["amount"] + payout["recovered"] == owed
        assert payout["recovered"] == min(lent[payout["grower"]], Fraction(math.floor(owed * 25), 100))
        if "voided" not in payout:
            covered += [payment["id"] for payment in payments]
    assert sorted(covered) == sorted(payment["id"] for payment in meg.listed("/payments"))
    assert {balance["owed"] for balance in meg.listed("/balances")} == {0}


def close_week(meg, flocks):
    report = meg.timed("GET", f"/weeks/{WEEK}")
    assert len(report["flocks"]) == FLOCKS
    held = meg.timed("POST", f"/weeks/{WEEK}/close", {"version": report["version"]})["held"]
    assert set(held) == {flock["id"] for flock in flocks if flock["missing"]}
    assert actual_pay(meg) == expected_pay(flocks)


def approve_losses(meg, flocks):
    """Approving the missing birds pays the held flocks, which moves everyone's average."""
    for flock in flocks:
        if flock["missing"]:
            loss = {"date": WEEK, "birds": flock["missing"], "note": "lost in catching"}
            meg.call("POST", f"/flocks/{flock['id']}/losses", loss)
            flock["missing"] = 0
    assert meg.timed("POST", f"/weeks/{WEEK}/corrections", {"reason": "losses"})["held"] == []


def main():
    with Server() as server:
        meg = server.log_in("meg")
        plants = [meg.add_account(f"plant-{i}", "plant") for i in range(PLANTS)]
        growers = [meg.add_account(f"grower-{i}", "grower") for i in range(GROWERS)]
        meg.call("PUT", f"/rates/{WEEK}", RATES)
        with ThreadPoolExecutor(16) as pool:
            flocks = list(pool.map(partial(raise_flock, meg, growers, plants), range(FLOCKS)))

        close_week(meg, flocks)
        approve_losses(meg, flocks)
        server.kill()

    with Server() as server:
        meg.server = server  # Her token outlasts the kill.
        assert not meg.timed("GET", "/weeks")["items"][0]["needs_correction"]
        assert actual_pay(meg) == expected_pay(flocks)
        check_changes(meg)
        pay_out(meg, growers)


main()
