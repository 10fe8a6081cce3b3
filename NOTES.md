# Notes

## Open questions
None.

## Rules that must always hold
1. No flock is paid until chicks placed equal deaths plus birds received plus approved losses.
2. None of a grower's own flocks counts in the average that their flock is measured against.
3. No grower sees another's records, and no advance, pay run or payout tells a grower anything about
   another.
4. A grower gets base pay for every kilogram delivered, and a bonus only for beating the average.
5. No flock is paid twice: its payments add up to what it was last settled at.
6. Nobody rewrites the past. A payment, a pay run or a setting of rates is never altered or lost. An
   entry, an advance or a payout can only be voided, once, in plain view. A flock's records stay as
   they are for as long as it's paid, and a closed week's record only gains corrections.
7. Only a manager places chicks, approves losses, sets rates, pays, makes a pay run, or makes or voids
   an advance or a payout. A grower logs only for their own flocks, and can't report their own
   deliveries.
8. A flock's totals are those of its standing entries, and its week is that of its last standing
   delivery.
9. A close or a correction that carries a version pays exactly what that reading showed as due, or
   nothing.
10. Once a delivery stands, nothing that the grower does changes how many birds are unaccounted for.
11. No grower's or plant's account makes more than 1,000 entries in one UTC day.
12. No payment is covered by two standing payouts, and a payout's `amount` plus `recovered` is exactly
    the sum of those it covers.
13. No payout recovers over a quarter of that sum, and no debt is ever negative.
14. No advance, pay run or payout changes a flock's pay.
15. An adjustment's `amount` is exactly the sum of its listed changes to `base` and `bonus`. Its
    `changes` don't depend on the page or the filter that it was found by, and nothing that happens
    later alters them.
16. No new load is saved that weighs less than 0.75 kg or more than 7 kg a bird.
17. No request gives chicks to a flock that has none while its twin has some, even if two managers ask
    at once.
18. While a flock is finished, only a manager can add feed or a load that's dated after its last
    standing delivery.

## Other rules
**Flocks and entries**
- An entry with several faults gets the first of these: 400 for a body that doesn't fit, `not_allowed`,
  `not_found`, `future_date`, `too_many_entries`, `flock_paid`, `before_placement`, 400 for a load
  that's too light or heavy for its birds, `too_large`, `already_placed`, `needs_manager`,
  `flock_finished` and `daily_limit`.
- A date can't be before 2000, or still to come in every time zone. Only feed may be dated before the
  flock's placement.
- A count that takes a flock past its chicks is accepted, and the flock is held until it's put right.
- A flock whose birds all died has no week, and earns nothing.
- A flock with no chicks placed is held until any deliveries are voided, and is then empty, whatever
  else was logged for it.
- Any plant may post a delivery for any unpaid flock, even one in a closed week, unless rule 18 stops it.
- The spaces that are ignored at the ends of a twin's house include tabs, line breaks and no-break
  spaces. A house is saved and shown just as it was typed.
- Twins that an earlier build gave chicks can each be given more.

**Weeks and pay runs**
- A week can be closed once its Sunday is over in UTC, and once it has rates. Weeks may be closed in
  any order.
- A close needs no body, and a `version` of null counts as none. It gets 400 for a body that isn't a
  JSON object or has an unknown field, since either might hide a version.
- A version goes by what a reading shows. So a week's is good again if the week is changed and then put
  back. A run's outlasts an advance that changes no payout, and payments that cancel out, which the run
  then covers too.

**What a grower is shown**
- A grower's statement says how many other growers were in the average, and hides the average unless
  there were at least two. Their `changes` compare the statements as they're shown them, so a move from
  one hidden average to another isn't listed.
- A grower sees the note on their own advance, why their own advance or payout was voided, and why
  their own flock was reopened. They don't see why a week was corrected.
- A list that's filtered by a `grower`, a `run` or a `payout` that doesn't exist is empty. To a grower,
  another's payout doesn't exist, and `grower` is ignored.

**Accounts and sizes**
- Accounts are disabled and never removed. A disabled grower's flocks are still paid, and they can
  still be advanced money. A manager can't disable or enable their own account.
- Weights are kilograms with up to three decimal places. Rates have up to four, and are at most 1,000.
- Each of a flock's totals is at most ten million, and one account may make 5,000 entries for it.
  A house's name has at most 80 characters, and a note or a reason 500.
- A page of a list has 50 items, unless its `limit` says otherwise.
