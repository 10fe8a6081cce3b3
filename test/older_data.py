#!/usr/bin/env python3
# Opens, reads and changes the data that five older builds saved. Each archive is named for what its
# build came before: a history of rates, pay runs, adjustments' changes, the refusal of slips, or the
# move of the saved types `Voiding` and `Reason` to their own modules.
from fractions import Fraction

from harness import changes_of, server_on


def check_before_rate_history(meg):
    """Bob has been paid for the week of 2026-12-07. In the next, Ann's load was 300 birds short, and she
    then logged 300 deaths."""
    week = "2026-12-14"
    flocks = meg.listed("/flocks")
    assert [(it["status"], it["totals"]["deaths"], it["paid"]) for it in flocks] == [
        ("paid", 600, 9_500), ("ready", 600, None), ("ready", 900, None),
    ]
    assert meg.listed("/payments")[0]["statement"]["rates"]["base_per_kg"] == Fraction("0.19")

    [old] = meg.listed(f"/rates/{week}/history")
    assert list(old) == ["rates"] and old["rates"]["base_per_kg"] == Fraction("0.2")
    rates = {"base_per_kg": 0.25, "bonus_per_kg_saved": 0.1, "max_bonus_per_kg": 0.05}
    meg.call("PUT", f"/rates/{week}", rates)
    [new, replaced] = meg.listed(f"/rates/{week}/history")
    assert new["rates"]["base_per_kg"] == 0.25 and new["by"] == meg.id and replaced == old

    meg.call("POST", f"/weeks/{week}/close")
    assert [it["paid"] for it in meg.listed("/flocks")] == [9_500, 12_500, 13_000]
    assert not any(it["needs_correction"] for it in meg.listed("/weeks"))


def check_before_pay_runs(meg):
    """That build settled Ann at 10,500 and Bob at 10,000, and then reopened Bob's flock."""
    assert [it["paid"] for it in meg.listed("/flocks")] == [None, 10_500]
    payments = meg.listed("/payments")
    assert [it["amount"] for it in payments] == [-10_000, 10_000, 10_500]
    fields = ["name", "earned", "paid_out", "recovered", "owed", "debt"]
    assert [[it[field] for field in fields] for it in meg.listed("/balances")] == [
        ["ann", 10_500, 0, 0, 10_500, 0], ["bob", 0, 0, 0, 0, 0],
    ]
    [due] = meg.call("GET", "/pay-runs/next")["payouts"]
    assert (due["name"], due["amount"]) == ("ann", 10_500)

    meg.run_pay()
    [payout] = meg.listed("/payouts")
    assert meg.listed("/payments", f"payout={payout['id']}") == payments[2:]

    meg.call("POST", "/weeks/2026-12-21/close", {"verison": "x"}, [400])
    assert meg.call("GET", "/weeks/2026-12-21")["closed"] is None
    meg.call("POST", "/weeks/2026-12-21/close")


def check_before_changes(meg):
    """That build settled Ann, Bob and Cy, and then corrected their week for Dee's late flock, and again
    for a lower ceiling."""
    payments = meg.listed("/payments")
    assert [it["amount"] for it in payments] == [-850, -50, 11_000, -400, 10_000, 10_000, 10_600]
    assert [(it["name"], it["earned"], it["owed"]) for it in meg.listed("/balances")] == [
        ("ann", 10_150, 10_150), ("bob", 10_000, 10_000), ("cy", 10_000, 10_000), ("dee", 10_150, 10_150),
    ]
    ceiling = ("max_bonus_per_kg", Fraction("0.05"), Fraction("0.003"))
    assert [changes_of(it) for it in payments if "changes" in it] == [
        [ceiling, ("bonus", 1_000, 150)],
        [ceiling, ("bonus", 200, 150)],
        [("other_growers", 2, 3), ("average", Fraction("1.82"), Fraction("1.74")), ("bonus", 600, 200)],
    ]

    ann = meg.server.log_in("ann")
    assert ann.listed("/payments") == [payments[1], payments[3], payments[6]]


def check_before_refused_slips(meg):
    """That build accepted twins of Ann's, a load of 500,000 kg for Cy, and a flock of Bob's in a blank
    house, with feed that's dated after it left."""
    flocks = meg.listed("/flocks")[::-1]
    assert [(it["house"], it["status"]) for it in flocks] == [
        ("north", "ready"), ("north", "undelivered"), ("north", "ready"), ("north", "ready"), ("   ", "ready"),
    ]
    paths = _, _, cys, twin, blank = [f"/flocks/{it['id']}" for it in flocks]
    entries = {path: meg.listed(f"{path}/entries") for path in paths}
    assert [[it.get("birds", it.get("kg")) for it in entries[path]] for path in paths] == [
        [20_000, 600, 85_000, 19_400], [20_000, 600, 90_000], [20_000, 600, 92_000, 19_400],
        [20_000, 600, 85_000, 19_400], [100, 100, 400],
    ]
    meg.call("POST", "/weeks/2026-12-14/close")
    meg.call("POST", "/weeks/2026-12-21/close")
    assert [meg.call("GET", path)["paid"] for path in paths] == [10_000, None, 125_000, 10_000, 50]

    # Each slip can still be undone. A twin can have more chicks, until its own are all voided.
    why, chick = {"reason": "a slip"}, {"date": "2026-11-02", "birds": 1}
    for path in [cys, twin, blank]:
        meg.call("POST", f"{path}/reopen", why)
    added = meg.call("POST", f"{twin}/placements", chick)
    for entry in [entries[cys][3], entries[blank][2], entries[twin][0], added]:
        meg.call("POST", f"/entries/{entry['id']}/void", why)
    assert meg.call("POST", f"{twin}/placements", chick, [409])["error"] == "already_placed"


def check_before_voiding_moved(meg):
    """That build saved a reason in each table that holds one. Ann's last payout recovered 2,500 of 4,000."""
    [flock] = meg.listed("/flocks")
    for path, reason in [
        (f"/flocks/{flock['id']}/entries", "the wrong flock"), ("/advances", "a slip"), ("/payouts", "it bounced"),
    ]:
        assert [it["voided"]["reason"] for it in meg.listed(path) if "voided" in it] == [reason]
    assert [it.get("reason") for it in meg.listed("/payments")] == [None, "a query", None]
    assert [it["reason"] for it in meg.call("GET", "/weeks/2026-12-14")["closed"]["corrections"]] == ["a recount"]

    for path in ["/payouts", "/advances"]:
        standing, voided = meg.listed(path)
        meg.call("POST", f"{path}/{standing['id']}/void", {"reason": "a slip"})
        again = meg.call("POST", f"{path}/{voided['id']}/void", {"reason": "a slip"}, [409])
        assert again["error"] == "already_voided"
    assert [(it["owed"], it["debt"]) for it in meg.listed("/balances")] == [(10_000, 0)]


def main():
    for archive, check in [
        ("before-rate-history.zip", check_before_rate_history),
        ("before-pay-runs.zip", check_before_pay_runs),
        ("before-changes.zip", check_before_changes),
        ("before-refused-slips.zip", check_before_refused_slips),
        ("before-voiding-moved.zip", check_before_voiding_moved),
    ]:
        with server_on(archive) as server:
            check(server.log_in("meg"))


main()
