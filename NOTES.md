# Notes

## Open questions
None.

## Rules that must always hold
1. No flock is paid until chicks placed equal deaths plus birds received plus approved losses.
2. None of my own flocks counts in the average that my flock is measured against.
3. No other grower sees my records.
4. I get base pay for every kilogram that I delivered, and a bonus only for beating the average.
5. No flock is paid twice: its payments add up to what it was last settled at.
6. Nobody rewrites the past. A payment never changes, a mistaken entry is voided in plain view, a
   flock's records stay as they are for as long as it's paid, and a closed week's record only gains
   corrections.
7. Only a manager places chicks, approves losses, sets rates and pays. A grower logs only for their
   own flocks, and can't report their own deliveries.
8. My flock's totals are those of its standing entries, and its week is that of its last standing
   delivery.
9. A close or a correction that carries a version pays exactly what that reading showed as due, or
   nothing.
10. Once a delivery stands, nothing that the grower does changes how many birds are unaccounted for.
11. A setting of rates is never altered or lost from its history.
12. No grower's or plant's account makes more than 1,000 entries in one UTC day.
13. No payment is covered by two standing payouts, and a payout's `amount` plus `recovered` is exactly
    the sum of those it covers.
14. No payout recovers over a quarter of that sum, and no debt is ever negative.
15. No advance, pay run or payout changes a flock's pay, or tells a grower anything about another.
16. A pay run never changes. An advance or a payout can only be voided, once, in plain view. Only a
    manager makes or voids them.
17. An adjustment's `amount` is exactly the sum of its listed changes to `base` and `bonus`.
18. An adjustment's `changes` don't depend on the page or the filter that it was found by, and nothing
    that happens later alters them.
19. No new load is saved that weighs less than 0.75 kg or more than 7 kg a bird.
20. No request gives chicks to a flock that has none while its twin has some, even if two managers ask
    at once.
21. While a flock is finished, only a manager can add feed or a load that's dated after its last
    standing delivery.

## Other rules
- A week can be closed once its Sunday is over in UTC, and once it has rates. Weeks may be closed in
  any order.
- A version is good again if its week is changed and then put back as it read. A `version` of null
  counts as none.
- A close needs no body. It gets 400 for one that isn't a JSON object or has an unknown field, since
  either might hide a version.
- A run's version is good for as long as no run is made and the next one reads the same. So it outlasts
  an advance that changes no payout, and payments that cancel out, which the run then covers too.
- A grower who is owed exactly 0 gets no payout, so their payments wait for the next one that they get.
- A grower sees the note on their own advance, and why their own advance or payout was voided.
- A disabled grower can still be advanced money.
- A list that's filtered by a `grower`, a `run` or a `payout` that doesn't exist is empty. To a grower,
  another's payout doesn't exist, and `grower` is ignored.
- A date can't be before 2000, or still to come in every time zone. Only feed may be dated before the
  flock's placement.
- A count that takes a flock past its chicks is accepted, and the flock is held until it's put right.
- A flock whose birds all died has no week, and earns nothing.
- A flock's grower, house and placement date can't be changed. Void its placement and place it again.
- The spaces that are ignored at the ends of a twin's house include tabs, line breaks and no-break
  spaces. A house is saved and shown just as it was typed.
- Twins that an earlier build gave chicks can each be given more. One whose placements are all voided
  gets none back while the other has some.
- A flock with no chicks placed isn't offered to plants. It's held until any deliveries are voided,
  and is then empty, whatever else was logged for it.
- Any plant may post a delivery for any unpaid flock, even one in a closed week, unless rule 21 stops it.
  Plants are still offered a finished flock until it's paid, and a reopened flock is still finished.
- If a week is corrected while a reopened flock doesn't reconcile, that flock is held like any other,
  and is out of the average until a later correction.
- A correction makes no payment for a flock whose pay comes out the same.
- A grower's statement says how many other growers were in the average, and shows the average only
  if there were at least two.
- A grower's `changes` compare the two statements as that grower is shown them, because of rule 3. So
  a hidden average counts as null, and a move from one hidden average to another isn't listed. A
  manager's `changes` have the real averages.
- A grower sees why their own flock was reopened, but not why a week was corrected.
- Accounts are disabled and never removed, and a disabled grower's flocks are still paid. A manager
  can't disable their own account, or reset another manager's password.
- An entry gets `daily_limit` only if there's no other reason to refuse it. Apart from that,
  `needs_manager`, `already_placed` and `flock_finished` come last.
- A load that's too light or heavy for its birds gets `flock_paid`, and not 400, if its flock is paid.
- Weights are kilograms with up to three decimal places. Rates have up to four, and are at most 1,000.
- Each of a flock's totals is at most ten million, and one account may make 5,000 entries for it.
  A house's name has at most 80 characters, and a note or a reason 500.
