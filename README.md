# Broiler flock settlement
This is an HTTP service that works out the pay of contract growers, who raise flocks of chickens for
meat. A manager places chicks with a grower and sets the rates of pay. The grower logs the flock's feed
and deaths, and a processing plant posts each load of birds that it receives. The manager then closes
the week, which pays each flock by its weight, with a bonus if it used feed better than the other
growers' flocks did. A pay run says what to send each grower, and records it. The service doesn't move
any money itself.

## The words that it uses
- An **entry** is one line in a flock's records. It's a placement of chicks, feed, deaths, a delivery
  (also called a load), or a loss of birds that the manager has approved.
- A mistaken entry is **voided**, which leaves it in view but stops it counting. One that hasn't been
  voided is **standing**. The same goes for advances and payouts.
- A flock's **conversion** is its feed divided by the live weight that was delivered, so lower is better.
- A flock **reconciles** when its chicks equal its deaths, plus the birds received, plus its approved
  losses. Any difference is its birds unaccounted for.
- A flock that doesn't reconcile is **held**, which means that it isn't paid until its count is put right.
- A **payment** records what one flock earned, with a **statement** of how that was worked out.
- An **advance** is money that was lent to a grower. A **payout** records what a pay run sent to one
  grower for their payments, and what it kept toward their advances.

## Running it
Build the server, and start it with a name and a password for its first manager:

    stet build
    MANAGER_NAME=meg MANAGER_PASSWORD='a long password' tmp/main

It listens on 127.0.0.1:8080 and keeps its data in data/. Set HOST, PORT or DATA to change those.

This example takes one flock from its placement to its payout. Run it in another shell, against a new
server. It needs curl and Python.

```sh
send() { curl -s -X "$2" "127.0.0.1:8080$3" -H "Authorization: Bearer $1" --json "$4"; echo; }
get() { curl -s "127.0.0.1:8080$2" -H "Authorization: Bearer $1"; echo; }
field() { python3 -c "import json, sys; print(json.load(sys.stdin)['$1'])"; }
log_in() { curl -s 127.0.0.1:8080/login -d "name=$1&password=a+long+password" | field token; }

# The manager adds a grower and a plant, sets the rates and places a flock.
meg=$(log_in meg)
ann_id=$(send $meg POST /accounts '{"name":"ann","password":"a long password","role":"grower"}' | field id)
send $meg POST /accounts '{"name":"eastside","password":"a long password","role":"plant"}'
send $meg PUT /rates/2026-01-05 '{"base_per_kg":0.2,"bonus_per_kg_saved":0.1,"max_bonus_per_kg":0.05}'
flock=$(send $meg POST /flocks '{"grower":"'$ann_id'","house":"north","placed_on":"2026-11-02","chicks":20000}' | field id)

# The grower logs feed and deaths, and the plant posts the load.
ann=$(log_in ann)
send $ann POST /flocks/$flock/feed '{"date":"2026-12-14","kg":85000}'
send $ann POST /flocks/$flock/deaths '{"date":"2026-12-14","birds":600}'
send $(log_in eastside) POST /flocks/$flock/deliveries '{"date":"2026-12-16","birds":19400,"kg":50000}'

# The manager reads the week, and closes it as it was read.
week=$(get $meg /weeks/2026-12-14)
echo "$week"
send $meg POST /weeks/2026-12-14/close '{"version":"'$(echo "$week" | field version)'"}'
get $ann /payments

# The manager records an advance, reads the next pay run, and records that run.
send $meg POST /advances '{"grower":"'$ann_id'","amount":4000,"note":"for propane"}'
run=$(get $meg /pay-runs/next)
echo "$run"
send $meg POST /pay-runs '{"version":"'$(echo "$run" | field version)'"}'
get $ann /payouts
get $ann /balances
```

Ann's 50,000 kg earn her 10,000, with no bonus, since nobody else delivered that week. The run says to
send her 7,500, and keeps the other 2,500 toward her advance, which leaves a debt of 1,500.

## How pay is worked out
- **A flock's week** is that of its last delivery. Weeks run from Monday to Sunday, and are named by
  their Monday's date.
- **Base pay** is live weight × `base_per_kg`.
- **The average** conversion is the total feed over the total live weight of the other growers' flocks
  in that week, so it's weighted by live weight. It leaves out a flock that doesn't reconcile or has no
  feed logged, since its figures are incomplete.
- **The bonus** is the feed saved, (average × live weight − feed), × `bonus_per_kg_saved`, up to
  live weight × `max_bonus_per_kg`. A worse conversion has no penalty. Base and bonus are each
  rounded once, to the cent, with halves going up.
- **If nobody else delivered,** or the flock has no feed logged, it gets base pay alone.

## Closing and correcting a week
- **A close pays each flock that reconciles.** That payment is the flock's settlement. The others are
  held, and the rest of the week is paid without them.
- **To pay just what you read,** send the `version` from `GET /weeks/:week` back with the close or the
  correction. It goes ahead only if the week would read just the same now. Otherwise it gets 409
  `week_changed`, and saves nothing. Without a version, it pays by the records as they are then, seen or
  not.
- **A paid flock's records are locked.** To change them, a manager reopens the flock, which takes back its
  pay with a payment called a reversal. Its entries can then be voided or added to.
- **A correction settles a closed week again,** by the records and rates as they are now. It pays
  reopened, held and late flocks. If any other flock's pay has moved, up or down, it pays the difference
  as an adjustment. It only adds payments, and never edits one.

## Why a flock was adjusted
In `GET /payments`, each adjustment has `changes`. Settlements and reversals don't. This explains an
adjustment of -400, after a late flock joined the week:

```json
[{"figure":"other_growers","was":2,"now":3},
 {"figure":"average","was":1.820,"now":1.740},
 {"figure":"bonus","was":600.00,"now":200.00}]
```

- **It compares the adjustment's statement with that of its flock's payment just before,** and lists
  each of these that differs, in this order: `base_per_kg`, `bonus_per_kg_saved`, `max_bonus_per_kg`,
  `other_growers`, `average`, `base` and `bonus`. The changes to the last two add up to its `amount`.
- **Figures are as they are in a statement.** Averages are compared at three decimal places, so a tiny
  move may list only `bonus`. The average is null if nobody else had delivered.
- **To a grower, an average from just one other grower is null too,** as it is in their statement. So
  a manager may see a change of `average` that the grower doesn't, or with a number for their null.
- **It reads the same on any page, by any filter and at any later time.** Adjustments that an earlier
  build saved have it too.

## What's sent to growers
- **A grower's balance** has what they've `earned`, which is all their payments, and what their
  standing payouts have `paid_out` and `recovered`. They're `owed` the rest, which may be negative.
  Their `debt` is their standing advances, less what was recovered.
- **A run makes one payout to each grower who is owed more than 0,** even if they're disabled. It
  covers all their payments that no standing payout covers. It recovers their debt, up to a quarter of
  what they're owed, rounded down to the cent, and its `amount` is the rest.
- **A flock that was paid out can still be reopened or adjusted.** That counts at once, and what was
  overpaid comes out of later pay.
- **A run needs the `version` of a reading of the next run.** It gets 409 `run_changed` if those
  payouts would now differ or a run has been made since, and otherwise 409 `nothing_owed` if there's
  nobody to pay. It saves all its payouts or none, and never changes.
- **A voided payout or advance stays listed, and stops counting.** The payout's payments are owed
  again. An advance gets 409 `advance_recovered` if voiding it would leave a negative debt.

## Slips that are refused
A refused request saves nothing. What an earlier build saved is read, voided and paid as before, even
if it would be refused now.

- **A new load must weigh from 0.75 to 7 kg a bird,** both included, with no rounding, even if a manager
  posts it. Otherwise it gets 400, with `field` as `kg` and a message that gives the range.
- **A flock can't be placed twice.** Two flocks are twins if they have the same grower, placement date
  and house, ignoring spaces at either end and the case of A to Z. While a flock has chicks placed, even
  if it's paid, placing its twin gets 409 `already_placed`. So does adding chicks to a twin that has
  none. A retry with the same `Idempotency-Key` still gets its first reply. A blank house gets 400.
- **A finished flock takes no later load or feed, except from a manager.** A flock is finished while it
  has a standing delivery and exactly 0 birds unaccounted for. A plant's delivery or a grower's feed
  that's dated after its last standing delivery gets 409 `flock_finished`.
- **While a flock has a standing delivery, only a manager can log or void its deaths,** whatever their
  date. Its grower gets 409 `needs_manager`, but can still log feed. That covers a flock that's only
  partly collected, too, so a manager logs any deaths after its first load.

A flock's grower, house and placement date can't be changed. If one is wrong, void the flock's placement
and place it again.

## Limits that are accepted
- **A bonus can give away a neighbor's conversion.** It's paid even against just one other grower, and
  that unnamed grower's conversion can then be worked out from its amount. The average stays hidden,
  as do their records.
- **Successive averages can give away each of several neighbors' conversions.** If corrections add
  flocks to a week one at a time, a grower can estimate each one's conversion from how the average moves.
- **Growers report their own feed,** and nothing checks it. A false figure can earn the ceiling and
  wipe out the others' bonuses, so read the week first, and close it with that reading's version.
- **A grower who keeps logging feed can keep a close with a version from going through,** since each
  entry changes the week's reading. Disable their account, or close without a version.
- **A wrong weight that's inside the range is still paid.**
- **A flock can still be placed twice under another date, or another spelling of its house.**
- **Feed that's logged before a flock finishes isn't checked again,** so it counts whatever its date.
- **A stray load that's dated on or before a finished flock's last delivery is accepted.** The flock is
  then held, and takes later loads and feed until its birds reconcile again.
- **A grower can still log a shortfall as deaths before a load is posted,** or while the flock's only
  load is voided.
- **A correction may lower the pay of a grower who made no mistake,** since it can move the average.
- **Rates that are set for the wrong week can only be replaced,** and not withdrawn. That week then keeps
  rates of its own, whatever is later set for the weeks before it.
- **A run doesn't say that a closed week needs correcting,** so read `GET /weeks` first.
- **Undoing an advance that was partly recovered means voiding a payout that was sent.** The next run
  then offers that pay again in full, so send only the difference.
- **Plants aren't kept apart as strictly as growers.** One can work out what others delivered from a
  flock, by posting huge loads until the limit on its totals refuses one. It can also learn from a
  refusal that a flock is finished, and so when its last load came.
- **Managers choose first passwords,** and nobody is made to change one. When a manager leaves, each
  account whose password they chose must change it or be disabled. The server doesn't see to that.
- **No list says who added an account,** so keep your own record of that.

## Routes
Send the token from `/login` as `Authorization: Bearer TOKEN`. Bodies are JSON, and an error is
`{error, message}`. A list is `{items, next}`: pass `next` as `?from=`, and up to 200 as `limit`.
Send an `Idempotency-Key` header with an entry, a new flock, an advance or a run, so that a retry
within a day isn't counted twice.

A grower's or a plant's account may make 1,000 entries in one UTC day, over all flocks, and the next
gets 429 `daily_limit`. They count by when they're saved, even if they're then voided. Voiding and
retrying still work at the limit. Managers have no daily limit.

| Route | Who | Body, or what it shows |
|-|-|-|
| `POST /login` | anyone | `name`, `password` |
| `POST /logout` | everyone signed in | |
| `PUT /me/password` | everyone signed in | `password`, `new_password`. It replies with a new token |
| `POST /accounts`, `GET /accounts` | manager | `name`, `password`, `role`: grower, plant or manager |
| `PUT /accounts/:id/password` | manager | `password`, for a grower or a plant |
| `POST /accounts/:id/disable`, `/enable` | manager | |
| `PUT /rates/:week` | manager | The three rates, for that week and on until the next that has its own. They can be replaced, even for a closed week |
| `GET /rates` | grower, manager | The last rates that were set for each week |
| `GET /rates/:week/history` | manager | Every setting for just that week, newest first: `rates`, `by` and `at`. One from before these were kept has no `by` or `at` |
| `POST /flocks` | manager | `grower` (an id), `house` (not blank), `placed_on`, `chicks` |
| `GET /flocks`, `GET /flocks/:id` | its grower, manager | Totals, birds unaccounted for and pay. Filter by `grower`, or by `status`: undelivered, empty, unreconciled, ready or paid |
| `GET /open-flocks` | plant, manager | The id, grower's name, house and placement date of each flock that has chicks placed, and isn't paid or empty |
| `POST /flocks/:id/feed` | its grower, manager | `date`, `kg`, and like every entry, an optional `note`. Only a manager, if it's dated after the flock finished |
| `POST /flocks/:id/deaths` | its grower, manager | `date`, `birds`. Only a manager, while a delivery stands |
| `POST /flocks/:id/deliveries` | plant, manager | `date`, `birds`, `kg` (0.75 to 7 a bird). Only a manager, if it's dated after the flock finished |
| `POST /flocks/:id/losses` | manager | `date`, `birds`, and a `note` that says why it's approved |
| `POST /flocks/:id/placements` | manager | `date`, `birds`, for more chicks or a corrected count |
| `GET /flocks/:id/entries` | its grower, manager, plant | A plant sees only its own |
| `POST /entries/:id/void` | its author, manager | `reason` |
| `GET /weeks/:week` | manager | What each flock has earned, been paid and is due, and the `version` of this reading. Read it before a close or a correction |
| `POST /weeks/:week/close` | manager | An optional `version`, and no other field. It replies with the count and total of the payments, and the flocks that were held |
| `POST /flocks/:id/reopen` | manager | `reason` |
| `POST /weeks/:week/corrections` | manager | `reason`, and an optional `version` |
| `GET /weeks` | manager | The closed weeks, and whether each `needs_correction` |
| `GET /payments` | its grower, manager | Each settlement, adjustment and reversal, with an adjustment's `changes`. Filter by `grower`, `flock` or `week`, or by a `payout` that covered them, even a voided one |
| `POST /advances` | manager | `grower` (an id), `amount` (0.01 to 10,000,000), `note` |
| `GET /advances` | its grower, manager | Newest first. Filter by `grower` |
| `GET /balances` | its grower, manager | Each grower who has had a payment or an advance, in the order of `/accounts`. Filter by `grower` |
| `GET /pay-runs/next` | manager | The `payouts` that a run would make now, their `total`, and the `version` of this reading |
| `POST /pay-runs` | manager | `version`. It replies with the count and total of the payouts |
| `GET /pay-runs` | manager | Those replies, newest first |
| `GET /payouts` | its grower, manager | Newest first. Filter by `grower` or `run` |
| `POST /advances/:id/void`, `POST /payouts/:id/void` | manager | `reason` |
| `GET /healthz` | anyone | |

## Upgrading
Back up data/ first. This build opens an earlier build's data, but that build can't open it again
afterwards.

**If you're upgrading from a build with no pay runs,** every earlier payment starts out as owed, so a
run would have you send it all again. Take these steps in order, before any other run or advance:

1. **Settle every reopened flock again, and finish your corrections.** A reopened flock's newest payment
   in `GET /payments` is a reversal. Put its records right, so that it's `ready`, and correct its week,
   or close that week if it's still open. Leave out only a flock that's never to be paid. Then correct
   each week that has `needs_correction` in `GET /weeks`. If a flock can't be settled yet, wait for it:
   go on paying by hand, and count that as sent in step 3.
2. **Record one run, and don't send its payouts.** It stands for the money that you've already sent.
   If it gets `nothing_owed`, just go on.
3. **Compare each grower's `paid_out` in `GET /balances` with all the pay that you've really sent them.**
   Do it for everyone, since a correction can change the pay of any grower in its week.
   - If they're equal, send nothing.
   - If you've sent nothing at all, void their payout, and the next run will pay them.
   - If you've sent less, as when a correction raised their pay, send just the difference now. The run
     has recorded it already, so no later run will offer it.
   - If you've sent more, as when a correction lowered their pay, record the difference as an advance.
     Later runs recover it.
4. **Record what each grower still owes on a loan as an advance.**

## What's proved, checked and tested
`stet prove --thorough` checks the proofs, and `stet test --thorough --scripts` runs the tests.

The proofs are about what's saved and who can open it. They don't say that a route accepts a valid
request, saves what it was sent, or replies with what was saved. They trust the server library's
sign-in and store. They cover a new server and every change to it, whichever route makes the change,
but nothing goes back to check the data that an older build saved.

**Proved of pay**
- A flock is never paid unless its chicks equal its deaths, birds received and approved losses.
- Each payment goes to its flock's grower. Its base pay and bonus are worked out as above, by that
  week's rates, against the average of just that week's other growers.
- A bonus is never negative, and never over its ceiling.
- A statement counts each other grower once, and only if they have a flock in the average.
- A payment is what the flock had earned and not yet been paid, and a reversal takes back all that it
  had been paid. So a flock's payments add up to what it was last settled at.
- A close or a correction pays in full each of that week's flocks that reconciles. Nothing else makes
  a payment, apart from a reversal.
- A close or a correction that's given a version goes ahead only if that's the version of the week's
  report just then, and pays each flock what that report has as due. Passing the version on from the
  request is only tested. So is that the version, a SHA-256 hash, changes just when the report does.
- Comparing two statements lists just those of the seven figures that differ, with their values. The
  changes to `base` and `bonus` add up to the difference in pay. Finding the payment to compare with is
  only tested. So are the list's order, that it always reads the same, and that it shows no hidden
  average.

**Proved of records**
- A flock's totals are the sums of its entries that aren't voided, and its week is that of the last
  such delivery. Its grower, house and placement date never change.
- Only a manager places chicks, approves losses, sets rates, closes a week, pays or reopens a flock.
  Feed and deaths come from the flock's grower, and deliveries from a plant, or either from a manager.
- While a flock has a delivery that isn't voided, only a manager logs or voids its deaths, and nothing
  that a grower does changes how many of its birds are unaccounted for.
- No new load is saved that weighs less than 0.75 kg or more than 7 kg a bird.
- No change gives chicks to a flock that has none while its twin has some. Which flocks count as twins
  is only tested.
- While a flock is finished, only a manager adds feed or a load that's dated after its last standing
  delivery.
- An entry can only be voided, by its author or a manager. None is added or voided while its flock is
  paid.
- No payment or setting of rates is ever changed or removed.
- A week is closed only once it's over, and its record can then only gain corrections.
- Each new entry, voiding, setting of rates, payment, close, correction, advance, payout and run is
  saved with who made it and when.
- No entry is saved that takes a grower's or a plant's count for the day past 1,000. That each entry
  is counted under the right account and UTC day is only tested.

**Proved of advances and payouts**
- Only a manager makes or voids an advance or a payout, or makes a run. A run never changes, and an
  advance or a payout can only be voided, once.
- Lending or sending money changes no flock and no payment.
- No payment is covered by two standing payouts.
- Given what a grower is owed and their debt, the split recovers the debt, up to a quarter of what's
  owed, rounded down, and sends the rest. That a payout is split by the right debt is only tested.
- A payout's `amount` plus `recovered` is exactly the sum of the payments that it covers, and no later
  payment, advance or voiding changes that. This relies on the running total of each grower's payments,
  which is only tested.

**Proved of privacy**
- A grower's request can't open another grower's flock, entry, payment, advance, payout or balance.
- A payment that's read for a grower has the average only if it's from two or more other growers.
- Entries that are read for a plant are its own. That a plant's requests always read them that way is
  only tested.

These don't rule out giving something away by a count, a total, an id or a refusal. They rest on a
claim on each function in src/access.stet that hands out a row, so a new one there needs one too.

**Some rules are checked while it runs.** A change isn't saved if:
- it reverses a payment in a week that isn't closed
- a payout would recover over a quarter, or a debt would go negative
- a balance's totals would differ from its standing advances and payouts
- a run would be saved without all its payouts

Each time that an adjustment is read, it's checked that its changes add up to its `amount`.

**Everything else is only tested.** That includes that a run pays everyone who is owed, all that a run's
version does, accounts, requests that race, and crashes.
- src/model.tests takes generated steps on the server and on a plain model, through closes, reversals,
  corrections, advances, runs and voidings, and compares what each grower is shown. It also settles
  weeks and makes runs by earlier readings.
- src/privacy.tests plays each scene with different records for one grower, and compares all that
  another grower or a plant is sent. In its shared weeks the outsider earns no bonus, since a bonus
  does say something about the others (see the limits above).
- test/large_week.py settles and corrects a week of 5,000 flocks on the built server, and compares their
  pay with a model in exact fractions. It checks each adjustment's changes, pays that week out, and
  checks each payout against its payments.
- test/limits.py fills one account's quota of entries for a flock, and floods the server from one plant.
- test/older_data.py opens data that five earlier builds saved.
- test/upgrade_steps.py follows the first three steps for upgrading, with a reopened flock whose pay
  stays, rises or falls.
- Measured by hand, a run that paid 5,000 growers for 300,000 payments took about 0.1 s. Closing a
  week of 30,000 flocks took about a second, which is near the most that a change is allowed. A week
  of 45,000 couldn't be closed: it got 422 `over_cpu`, and nothing was saved.
