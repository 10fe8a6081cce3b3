#!/usr/bin/env python3
# Settles a very large week on the built server, and compares each payment with a slow model in exact
# fractions. It pays that out, and then opens data that older builds saved. It starts in an empty
# folder, with the program's path in PROGRAM and a free port in PORT.
import http.client
import json
import math
import os
import random
import shutil
import socket
import subprocess
import threading
import time
from collections import Counter
from concurrent.futures import ThreadPoolExecutor
from fractions import Fraction
from functools import cache, partial
from pathlib import Path

PORT = int(os.environ["PORT"])
FLOCKS = int(os.environ.get("FLOCKS", 5_000))
GROWERS = max(20, FLOCKS // 400)  # There are enough of each to stay under the daily limit.
PLANTS = FLOCKS // 900 + 1
WEEK = "2025-03-03"
RATES = {"base_per_kg": 0.1875, "bonus_per_kg_saved": 0.1125, "max_bonus_per_kg": 0.02}

connections = threading.local()


def start(data="data"):
    settings = {"DATA": data, "MANAGER_NAME": "meg", "MANAGER_PASSWORD": "meg password"}
    with open("server.log", "a") as log:
        server = subprocess.Popen([os.environ["PROGRAM"]], env={**os.environ, **settings}, stderr=log)
    while server.poll() is None:
        try:
            socket.create_connection(("127.0.0.1", PORT)).close()
            return server
        except ConnectionRefusedError:
            time.sleep(0.05)
    raise AssertionError("the server didn't start")


def call(token, method, path, body=None, statuses=(200, 201)):
    """Returns the JSON reply, which has to have one of these statuses."""
    if not hasattr(connections, "open"):
        connections.open = http.client.HTTPConnection("127.0.0.1", PORT, timeout=60)
    headers = {"Content-Type": "application/json"}
    if token:
        headers["Authorization"] = f"Bearer {token}"
    connections.open.request(method, path, None if body is None else json.dumps(body), headers)
    response = connections.open.getresponse()
    text = response.read()
    assert response.status in statuses, (method, path, response.status, text)
    return json.loads(text, parse_float=Fraction)


def timed(token, method, path, body=None, statuses=(200, 201)):
    """Like `call`, on a new connection, since the last one may have been idle or its server killed."""
    vars(connections).clear()
    began = time.monotonic()
    reply = call(token, method, path, body, statuses)
    print(f"{method} {path}: {time.monotonic() - began:.2f} s")
    return reply


def log_in(name):
    return call(None, "POST", "/login", {"name": name, "password": f"{name} password"})


def add_account(name, role):
    call(meg, "POST", "/accounts", {"name": name, "password": f"{name} password", "role": role})
    return log_in(name)


def raise_flock(seed):
    """Records a flock. Now and then it's a bird short, or has no feed logged."""
    rng = random.Random(seed)
    grower = rng.choice(growers)
    chicks, deaths = rng.randrange(15_000, 30_000), rng.randrange(1, 1_500)
    received = chicks - deaths - (rng.random() < 0.05)
    weight = Fraction(received * rng.randrange(2_200, 3_200), 1000)
    feed = 0 if rng.random() < 0.02 else Fraction(round(weight * rng.randrange(1_500, 2_000)), 1000)

    placement = {"grower": grower["id"], "house": f"house {seed}", "placed_on": "2025-01-20", "chicks": chicks}
    flock = call(meg, "POST", "/flocks", placement)["id"]
    call(grower["token"], "POST", f"/flocks/{flock}/deaths", {"date": "2025-02-01", "birds": deaths})
    if feed:
        call(grower["token"], "POST", f"/flocks/{flock}/feed", {"date": "2025-02-01", "kg": float(feed)})
    load = {"date": f"2025-03-0{rng.randrange(3, 10)}", "birds": received, "kg": float(weight)}
    call(plants[seed % PLANTS], "POST", f"/flocks/{flock}/deliveries", load)
    missing = chicks - deaths - received
    return {"id": flock, "grower": grower["id"], "missing": missing, "feed": feed, "weight": weight}


def to_cent(amount):
    return Fraction(math.floor(amount * 100 + Fraction(1, 2)), 100)


def expected_pay(flocks):
    rates = {name: Fraction(str(rate)) for name, rate in RATES.items()}
    reconciled = [flock for flock in flocks if flock["missing"] == 0]

    @cache
    def average_without(grower):
        others = [flock for flock in reconciled if flock["grower"] != grower and flock["feed"]]
        return sum(flock["feed"] for flock in others) / sum(flock["weight"] for flock in others)

    def pay(flock):
        weight = flock["weight"]
        lead = average_without(flock["grower"]) - flock["feed"] / weight if flock["feed"] else 0
        bonus_per_kg = min(max(lead, 0) * rates["bonus_per_kg_saved"], rates["max_bonus_per_kg"])
        return to_cent(weight * rates["base_per_kg"]) + to_cent(weight * bonus_per_kg)

    return {flock["id"]: pay(flock) for flock in reconciled}


def listed(path, query=""):
    cursor = ""
    while cursor is not None:
        page = call(meg, "GET", f"{path}?limit=200&from={cursor}&{query}")
        yield from page["items"]
        cursor = page["next"]


def actual_pay():
    paid = Counter()
    for payment in listed("/payments"):
        paid[payment["flock"]] += payment["amount"]
    return dict(paid)


def changes_of(payment):
    return [(it["figure"], it["was"], it["now"]) for it in payment["changes"]]


def check_changes():
    """Each adjustment lists what differs from its flock's last statement, and that adds up to its amount."""
    names = ["base_per_kg", "bonus_per_kg_saved", "max_bonus_per_kg", "other_growers", "average", "base", "bonus"]
    last, adjustments = {}, 0
    for payment in reversed(list(listed("/payments"))):
        if payment["kind"] == "adjustment":
            was, now = ({**it["statement"], **it["statement"]["rates"]} for it in (last[payment["flock"]], payment))
            changes = changes_of(payment)
            assert changes == [(name, was[name], now[name]) for name in names if was[name] != now[name]]
            assert payment["amount"] == sum(new - old for name, old, new in changes if name in ("base", "bonus"))
            adjustments += 1
        else:
            assert "changes" not in payment
        last[payment["flock"]] = payment
    assert adjustments > 0


def run_pay(token):
    return timed(token, "POST", "/pay-runs", {"version": timed(token, "GET", "/pay-runs/next")["version"]})


def pay_out():
    """Pays everyone, and one grower again after a bounce. Each payment is then covered just once."""
    lent = {grower["id"]: 10_000_000 if i % 2 else 300 for i, grower in enumerate(growers)}
    for grower, amount in lent.items():
        call(meg, "POST", "/advances", {"grower": grower, "amount": amount, "note": "\N{CHICKEN}" * 500})
    run_pay(meg)
    bounced = next(listed("/payouts"))
    timed(meg, "POST", f"/payouts/{bounced['id']}/void", {"reason": "it bounced"})
    assert run_pay(meg)["total"] == bounced["amount"]

    covered = []
    for payout in listed("/payouts"):
        payments = list(listed("/payments", f"payout={payout['id']}"))
        owed = sum(payment["amount"] for payment in payments)
        assert payout["amount"] + payout["recovered"] == owed
        assert payout["recovered"] == min(lent[payout["grower"]], Fraction(math.floor(owed * 25), 100))
        if "voided" not in payout:
            covered += [payment["id"] for payment in payments]
    assert sorted(covered) == sorted(payment["id"] for payment in listed("/payments"))
    assert {balance["owed"] for balance in listed("/balances")} == {0}


def fill_quota():
    """An account that makes all of its entries for a flock doesn't stop a plant from making its own."""
    grower, plant, date = growers[0], plants[0], "2025-04-01"
    manager = add_account("max", "manager")["token"]  # Nobody else can make so many in one day.
    placement = {"grower": grower["id"], "house": "south", "placed_on": date, "chicks": 100}
    flock = "/flocks/" + call(meg, "POST", "/flocks", placement)["id"]
    feed = {"date": date, "kg": 2_000, "note": "\N{CHICKEN}" * 500}
    with ThreadPoolExecutor(16) as pool:
        list(pool.map(lambda _: call(manager, "POST", f"{flock}/feed", feed), range(5_000)))
    assert call(manager, "POST", f"{flock}/feed", feed, [409])["error"] == "too_many_entries"

    load = call(plant, "POST", f"{flock}/deliveries", {"date": date, "birds": 1, "kg": 0.75})
    assert call(meg, "GET", flock)["conversion"] == Fraction("13333333.333")
    assert len(timed(plant, "GET", f"{flock}/entries")["items"]) == 1

    timed(plant, "POST", f"{flock}/deliveries", {"date": date, "birds": 99, "kg": 693})
    stray = {"date": "2025-04-02", "birds": 1, "kg": 2}
    assert timed(plant, "POST", f"{flock}/deliveries", stray, [409])["error"] == "flock_finished"
    timed(plant, "POST", f"/entries/{load['id']}/void", {"reason": "the scale was off"})


def flood():
    """A plant that posts to many flocks at once is stopped at just 1,000 loads for the day."""
    token, date = add_account("flooder", "plant")["token"], "2025-04-01"

    def days_of_accepted_loads(i):
        placement = {"grower": growers[0]["id"], "house": f"west {i}", "placed_on": date, "chicks": 100}
        flock, days = call(meg, "POST", "/flocks", placement)["id"], []
        for _ in range(2_001):  # It may run over midnight.
            load = call(token, "POST", f"/flocks/{flock}/deliveries", {"date": date, "birds": 1, "kg": 2}, [201, 429])
            if load.get("error") == "daily_limit":
                break
            days.append(load["at"][:10])
        return days

    with ThreadPoolExecutor(16) as pool:
        by_day = Counter(day for days in pool.map(days_of_accepted_loads, range(16)) for day in days)
    assert max(by_day.values()) == 1_000


def check_old_data():
    """old-data.zip is from the last build that kept no history of rates. Bob has been paid for the
    week of 2026-12-07. In the next, Ann's load was 300 birds short, and she then logged 300 deaths."""
    vars(connections).clear()
    manager = log_in("meg")
    token, week = manager["token"], "2026-12-14"
    flocks = call(token, "GET", "/flocks")["items"]
    assert [(it["status"], it["totals"]["deaths"], it["paid"]) for it in flocks] == [
        ("paid", 600, 9_500), ("ready", 600, None), ("ready", 900, None),
    ]
    assert call(token, "GET", "/payments")["items"][0]["statement"]["rates"]["base_per_kg"] == Fraction("0.19")

    [old] = call(token, "GET", f"/rates/{week}/history")["items"]
    assert list(old) == ["rates"] and old["rates"]["base_per_kg"] == Fraction("0.2")
    rates = {"base_per_kg": 0.25, "bonus_per_kg_saved": 0.1, "max_bonus_per_kg": 0.05}
    call(token, "PUT", f"/rates/{week}", rates)
    [new, replaced] = call(token, "GET", f"/rates/{week}/history")["items"]
    assert new["rates"]["base_per_kg"] == 0.25 and new["by"] == manager["id"] and replaced == old

    call(token, "POST", f"/weeks/{week}/close")
    assert [it["paid"] for it in call(token, "GET", "/flocks")["items"]] == [9_500, 12_500, 13_000]
    assert not any(it["needs_correction"] for it in call(token, "GET", "/weeks")["items"])


def check_data_before_pay_runs():
    """before-pay-runs.zip is from the last build that had no pay runs. It settled Ann at 10,500 and
    Bob at 10,000, and then reopened Bob's flock."""
    vars(connections).clear()
    token = log_in("meg")["token"]
    assert [it["paid"] for it in call(token, "GET", "/flocks")["items"]] == [None, 10_500]
    payments = call(token, "GET", "/payments")["items"]
    assert [it["amount"] for it in payments] == [-10_000, 10_000, 10_500]
    fields = ["name", "earned", "paid_out", "recovered", "owed", "debt"]
    assert [[it[field] for field in fields] for it in call(token, "GET", "/balances")["items"]] == [
        ["ann", 10_500, 0, 0, 10_500, 0], ["bob", 0, 0, 0, 0, 0],
    ]
    [due] = call(token, "GET", "/pay-runs/next")["payouts"]
    assert (due["name"], due["amount"]) == ("ann", 10_500)

    run_pay(token)
    [payout] = call(token, "GET", "/payouts")["items"]
    assert call(token, "GET", f"/payments?payout={payout['id']}")["items"] == payments[2:]

    call(token, "POST", "/weeks/2026-12-21/close", {"verison": "x"}, [400])
    assert call(token, "GET", "/weeks/2026-12-21")["closed"] is None
    call(token, "POST", "/weeks/2026-12-21/close")


def pay_again(token, flock_id):
    """Approves the loss of any missing birds, and then settles the flock's week, if it has one."""
    flock = call(token, "GET", f"/flocks/{flock_id}")
    if flock["status"] == "unreconciled":
        loss = {"date": flock["week"], "birds": flock["birds_unaccounted"], "note": "lost in catching"}
        call(token, "POST", f"/flocks/{flock_id}/losses", loss)
    if flock["week"] is None:
        return
    week = f"/weeks/{flock['week']}"
    if call(token, "GET", week)["closed"]:
        call(token, "POST", f"{week}/corrections", {"reason": "a flock was reopened"})
    else:
        call(token, "POST", f"{week}/close")


def upgrade(token, sent):
    """Follows README.md's steps for a build with no pay runs. `sent` has what each grower has been sent,
    and gains what the steps say to send."""
    newest = {it["flock"]: it["kind"] for it in reversed(call(token, "GET", "/payments")["items"])}
    for flock_id, kind in newest.items():
        if kind == "reversal":
            pay_again(token, flock_id)
    for week in call(token, "GET", "/weeks")["items"]:
        if week["needs_correction"]:
            call(token, "POST", f"/weeks/{week['week']}/corrections", {"reason": "an upgrade"})

    run_pay(token)
    for balance in call(token, "GET", "/balances")["items"]:
        overpaid = sent[balance["name"]] - balance["paid_out"]
        if not sent[balance["name"]]:
            for payout in call(token, "GET", f"/payouts?grower={balance['grower']}")["items"]:
                call(token, "POST", f"/payouts/{payout['id']}/void", {"reason": "never sent"})
        elif overpaid < 0:
            sent[balance["name"]] -= overpaid
        elif overpaid > 0:
            advance = {"grower": balance["grower"], "amount": float(overpaid), "note": "overpaid"}
            call(token, "POST", "/advances", advance)


def check_upgrade():
    """In before-pay-runs.zip, say that Ann and Bob were both sent their pay. Neither is sent it again."""
    vars(connections).clear()
    token = log_in("meg")["token"]
    sent = {"ann": 10_500, "bob": 10_000}
    upgrade(token, sent)
    assert sent == {"ann": 10_500, "bob": 10_000}
    call(token, "POST", "/weeks/2026-12-14/corrections", {"reason": "Bob's flock was reopened"})
    assert call(token, "GET", "/pay-runs/next")["payouts"] == []
    assert [(it["owed"], it["debt"]) for it in call(token, "GET", "/balances")["items"]] == [(0, 0), (0, 0)]


# What may have become of the load of Bob's reopened flock, and what he and Ann have then earned.
RECOUNTS = [
    ({"date": "2026-12-16", "birds": 19_400, "kg": 50_000}, {"ann": 10_500, "bob": 10_000}),
    ({"date": "2026-12-16", "birds": 19_400, "kg": 60_000}, {"ann": 10_000, "bob": 13_200}),
    ({"date": "2026-12-16", "birds": 19_400, "kg": 45_000}, {"ann": 11_500, "bob": 9_000}),
    ({"date": "2026-12-16", "birds": 19_399, "kg": 50_000}, {"ann": 10_500, "bob": 10_000}),
    ({"date": "2026-12-22", "birds": 19_400, "kg": 50_000}, {"ann": 10_000, "bob": 10_000}),
    (None, {"ann": 10_000, "bob": 0}),
]


def check_upgrade_after_recount(load, earned, sent_to_bob):
    """Once all is corrected, each grower is owed just what they haven't been sent, or owes the excess."""
    vars(connections).clear()
    token = log_in("meg")["token"]
    bobs = call(token, "GET", "/flocks")["items"][0]["id"]
    [first] = [it for it in call(token, "GET", f"/flocks/{bobs}/entries")["items"] if it["kind"] == "delivery"]
    call(token, "POST", f"/entries/{first['id']}/void", {"reason": "a recount"})
    if load:
        call(token, "POST", f"/flocks/{bobs}/deliveries", load)

    sent_before = {"ann": 10_500, "bob": sent_to_bob}
    sent = dict(sent_before)
    upgrade(token, sent)
    assert all(sent[name] <= max(pay, sent_before[name]) for name, pay in earned.items())
    pay_again(token, bobs)
    call(token, "POST", "/weeks/2026-12-14/corrections", {"reason": "a recount"})
    assert {it["name"]: (it["earned"], it["owed"], it["debt"]) for it in call(token, "GET", "/balances")["items"]} == {
        name: (pay, max(pay - sent[name], 0), max(sent[name] - pay, 0)) for name, pay in earned.items()
    }, (load, sent_to_bob)


def check_data_before_changes():
    """before-changes.zip is from the last build whose adjustments had no `changes`. It settled Ann, Bob
    and Cy, and then corrected their week for Dee's late flock, and again for a lower ceiling."""
    vars(connections).clear()
    token = log_in("meg")["token"]
    payments = call(token, "GET", "/payments")["items"]
    assert [it["amount"] for it in payments] == [-850, -50, 11_000, -400, 10_000, 10_000, 10_600]
    assert [(it["name"], it["earned"], it["owed"]) for it in call(token, "GET", "/balances")["items"]] == [
        ("ann", 10_150, 10_150), ("bob", 10_000, 10_000), ("cy", 10_000, 10_000), ("dee", 10_150, 10_150),
    ]
    ceiling = ("max_bonus_per_kg", Fraction("0.05"), Fraction("0.003"))
    assert [changes_of(it) for it in payments if "changes" in it] == [
        [ceiling, ("bonus", 1_000, 150)],
        [ceiling, ("bonus", 200, 150)],
        [("other_growers", 2, 3), ("average", Fraction("1.82"), Fraction("1.74")), ("bonus", 600, 200)],
    ]

    ann = log_in("ann")
    assert call(ann["token"], "GET", "/payments")["items"] == [payments[1], payments[3], payments[6]]


def check_data_with_slips():
    """before-refused-slips.zip is from the last build that accepted them. It has twins of Ann's, a load
    of 500,000 kg for Cy, and a flock of Bob's in a blank house, with feed that's dated after it left."""
    vars(connections).clear()
    token = log_in("meg")["token"]
    flocks = call(token, "GET", "/flocks")["items"][::-1]
    assert [(it["house"], it["status"]) for it in flocks] == [
        ("north", "ready"), ("north", "undelivered"), ("north", "ready"), ("north", "ready"), ("   ", "ready"),
    ]
    paths = _, _, cys, twin, blank = [f"/flocks/{it['id']}" for it in flocks]
    entries = {path: call(token, "GET", f"{path}/entries")["items"] for path in paths}
    assert [[it.get("birds", it.get("kg")) for it in entries[path]] for path in paths] == [
        [20_000, 600, 85_000, 19_400], [20_000, 600, 90_000], [20_000, 600, 92_000, 19_400],
        [20_000, 600, 85_000, 19_400], [100, 100, 400],
    ]
    call(token, "POST", "/weeks/2026-12-14/close")
    call(token, "POST", "/weeks/2026-12-21/close")
    assert [call(token, "GET", path)["paid"] for path in paths] == [10_000, None, 125_000, 10_000, 50]

    # Each slip can still be undone. A twin can have more chicks, until its own are all voided.
    why, chick = {"reason": "a slip"}, {"date": "2026-11-02", "birds": 1}
    for path in [cys, twin, blank]:
        call(token, "POST", f"{path}/reopen", why)
    added = call(token, "POST", f"{twin}/placements", chick)
    for entry in [entries[cys][3], entries[blank][2], entries[twin][0], added]:
        call(token, "POST", f"/entries/{entry['id']}/void", why)
    assert call(token, "POST", f"{twin}/placements", chick, [409])["error"] == "already_placed"


server = start()
try:
    meg = log_in("meg")["token"]
    plants = [add_account(f"plant-{i}", "plant")["token"] for i in range(PLANTS)]
    growers = [add_account(f"grower-{i}", "grower") for i in range(GROWERS)]
    call(meg, "PUT", f"/rates/{WEEK}", RATES)
    with ThreadPoolExecutor(16) as pool:
        flocks = list(pool.map(raise_flock, range(FLOCKS)))

    report = timed(meg, "GET", f"/weeks/{WEEK}")
    assert len(report["flocks"]) == FLOCKS
    held = timed(meg, "POST", f"/weeks/{WEEK}/close", {"version": report["version"]})["held"]
    assert set(held) == {flock["id"] for flock in flocks if flock["missing"]}
    assert actual_pay() == expected_pay(flocks)

    # Approving the missing birds pays the held flocks, which moves everyone's average.
    for flock in flocks:
        if flock["missing"]:
            loss = {"date": WEEK, "birds": flock["missing"], "note": "lost in catching"}
            call(meg, "POST", f"/flocks/{flock['id']}/losses", loss)
            flock["missing"] = 0
    assert timed(meg, "POST", f"/weeks/{WEEK}/corrections", {"reason": "losses"})["held"] == []

    server.kill()
    server.wait()
    server = start()
    assert not timed(meg, "GET", "/weeks")["items"][0]["needs_correction"]
    assert actual_pay() == expected_pay(flocks)
    check_changes()

    pay_out()
    fill_quota()
    flood()

    for name, check in [
        ("old-data", check_old_data),
        ("before-pay-runs", check_data_before_pay_runs),
        ("before-pay-runs", check_upgrade),
        *[
            ("before-pay-runs", partial(check_upgrade_after_recount, load, earned, sent_to_bob))
            for load, earned in RECOUNTS
            for sent_to_bob in [10_000, 4_000, 0]
        ],
        ("before-changes", check_data_before_changes),
        ("before-refused-slips", check_data_with_slips),
    ]:
        server.terminate()
        assert server.wait(30) == 0

        shutil.rmtree(name, ignore_errors=True)
        shutil.unpack_archive(Path(__file__).with_name(f"{name}.zip"), name)
        server = start(name)
        check()
finally:
    server.kill()
