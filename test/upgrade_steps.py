#!/usr/bin/env python3
# Follows README.md's first three steps for upgrading from a build with no pay runs, and checks that
# nobody is sent their pay twice. That build settled Ann at 10,500 and Bob at 10,000, and then reopened
# Bob's flock.
from harness import server_on

ARCHIVE = "before-pay-runs.zip"


def pay_again(meg, flock_id):
    """Approves the loss of any missing birds, and then settles the flock's week, if it has one."""
    flock = meg.call("GET", f"/flocks/{flock_id}")
    if flock["status"] == "unreconciled":
        loss = {"date": flock["week"], "birds": flock["birds_unaccounted"], "note": "lost in catching"}
        meg.call("POST", f"/flocks/{flock_id}/losses", loss)
    if flock["week"] is None:
        return
    week = f"/weeks/{flock['week']}"
    if meg.call("GET", week)["closed"]:
        meg.call("POST", f"{week}/corrections", {"reason": "a flock was reopened"})
    else:
        meg.call("POST", f"{week}/close")


def upgrade(meg, sent):
    """Follows README.md's steps for a build with no pay runs. `sent` has what each grower has been sent,
    and gains what the steps say to send."""
    newest = {it["flock"]: it["kind"] for it in reversed(meg.listed("/payments"))}
    for flock_id, kind in newest.items():
        if kind == "reversal":
            pay_again(meg, flock_id)
    for week in meg.listed("/weeks"):
        if week["needs_correction"]:
            meg.call("POST", f"/weeks/{week['week']}/corrections", {"reason": "an upgrade"})

    meg.run_pay()
    for balance in meg.listed("/balances"):
        overpaid = sent[balance["name"]] - balance["paid_out"]
        if not sent[balance["name"]]:
            for payout in meg.listed("/payouts", f"grower={balance['grower']}"):
                meg.call("POST", f"/payouts/{payout['id']}/void", {"reason": "never sent"})
        elif overpaid < 0:
            sent[balance["name"]] -= overpaid
        elif overpaid > 0:
            advance = {"grower": balance["grower"], "amount": float(overpaid), "note": "overpaid"}
            meg.call("POST", "/advances", advance)


def check_upgrade(meg):
    """Say that Ann and Bob were both sent their pay. Neither is sent it again."""
    sent = {"ann": 10_500, "bob": 10_000}
    upgrade(meg, sent)
    assert sent == {"ann": 10_500, "bob": 10_000}
    meg.call("POST", "/weeks/2026-12-14/corrections", {"reason": "Bob's flock was reopened"})
    assert meg.call("GET", "/pay-runs/next")["payouts"] == []
    assert [(it["owed"], it["debt"]) for it in meg.listed("/balances")] == [(0, 0), (0, 0)]


# What may have become of the load of Bob's reopened flock, and what he and Ann have then earned.
RECOUNTS = [
    ({"date": "2026-12-16", "birds": 19_400, "kg": 50_000}, {"ann": 10_500, "bob": 10_000}),
    ({"date": "2026-12-16", "birds": 19_400, "kg": 60_000}, {"ann": 10_000, "bob": 13_200}),
    ({"date": "2026-12-16", "birds": 19_400, "kg": 45_000}, {"ann": 11_500, "bob": 9_000}),
    ({"date": "2026-12-16", "birds": 19_399, "kg": 50_000}, {"ann": 10_500, "bob": 10_000}),
    ({"date": "2026-12-22", "birds": 19_400, "kg": 50_000}, {"ann": 10_000, "bob": 10_000}),
    (None, {"ann": 10_000, "bob": 0}),
]


def check_upgrade_after_recount(meg, load, earned, sent_to_bob):
    """Once all is corrected, each grower is owed just what they haven't been sent, or owes the excess."""
    bobs = meg.listed("/flocks")[0]["id"]
    [first] = [it for it in meg.listed(f"/flocks/{bobs}/entries") if it["kind"] == "delivery"]
    meg.call("POST", f"/entries/{first['id']}/void", {"reason": "a recount"})
    if load:
        meg.call("POST", f"/flocks/{bobs}/deliveries", load)

    sent_before = {"ann": 10_500, "bob": sent_to_bob}
    sent = dict(sent_before)
    upgrade(meg, sent)
    assert all(sent[name] <= max(pay, sent_before[name]) for name, pay in earned.items())
    pay_again(meg, bobs)
    meg.call("POST", "/weeks/2026-12-14/corrections", {"reason": "a recount"})
    assert {it["name"]: (it["earned"], it["owed"], it["debt"]) for it in meg.listed("/balances")} == {
        name: (pay, max(pay - sent[name], 0), max(sent[name] - pay, 0)) for name, pay in earned.items()
    }, (load, sent_to_bob)


def main():
    with server_on(ARCHIVE) as server:
        check_upgrade(server.log_in("meg"))

    for load, earned in RECOUNTS:
        for sent_to_bob in [10_000, 4_000, 0]:
            with server_on(ARCHIVE) as server:
                check_upgrade_after_recount(server.log_in("meg"), load, earned, sent_to_bob)


main()
