# Reviews

## 2027-01-07, of 1ac1d14
**No bug was found.** This looked where the review below didn't. All but the clock ran on the built server.

- **Different changes at once.** Twelve callers made 17,000 mixed steps: feed, rates, reopenings,
  corrections, advances, runs and voidings. Each run made just the payouts that had been read, each
  correction had the count and total that had been read, and all the books added up. Of 1,200 racing
  loads from one plant, just 1,000 were saved.
- **Writes.** A stranger, a plant, a flock's grower and a rival on the routes that write. Ids in
  capitals, padded or escaped. A retry after a new login, a new password or a disabling, and with a
  rival's key. A close whose body is chunked, compressed, cut off or of another type.
- **Ids and the clock.** A payment's id is made from parts of two others, but none clashed or fell out
  of order in a simulation with the clock set back and restarts. README.md's example runs as written.
- **Data.** Ten copies made during writes all opened whole. Older builds' data survived 117 kills during
  or just after startup. Full memory or a file that can't grow gets 507, and loses nothing. A linked
  folder works. If the folder is moved or replaced while in use, writes get 503 within a second.
  Copying a backup over the files in use goes unnoticed until the next start, which calls them damaged.
- **Load and pages.** With 4,000 accounts and 52 weeks of 2,000 flocks, the slowest lists took under
  0.2 s beside 2,700 other requests a second. Pages of balances and of open flocks skipped nobody, and
  a plant's cursors name only its own entries.

### For the owner to decide
None of these breaks a written rule, but each could hurt someone. Unless it says otherwise, flocks and
rates are as in TICKET.md's cases.

1. **README.md's steps for upgrading send a reopened flock's pay twice.** In test/before-pay-runs.zip,
   Bob was settled at 10,000, and his flock was then reopened. Say that he was sent that money. The
   first run left him out, since he was owed 0. I recorded the 10,000 as an advance, as README.md says
   for an overpayment, and corrected the week. The next run said to send him 7,500 more. When I
   corrected the week before the first run, he was owed nothing afterwards. Should the steps say so?
2. **A mistyped weight is paid in full, with no warning.** A plant posted 500,000 kg for Cy's 50,000,
   which is 26 kg a bird. The close held nothing, paid him 125,000, and took away Ann's 600. Once it was
   put right he was owed -115,000, which takes some twelve flocks to work off. README.md accepts
   unchecked feed, but says nothing of weight, and base pay has no ceiling.
3. **An advance to the wrong grower can't be simply undone once a run has recovered part of it.** Ann was
   charged Bob's 4,000, and a run kept 2,650 of her pay. Voiding it got 409 `advance_recovered`, as
   specified. The only way out was to void her payout, though it had been sent. The next run then said
   to send 10,600, where she was short by just 2,650. Nor can a repayment in cash be recorded.
4. **Feed that's dated after a flock has left still counts against it.** Ann logged 8,000 kg, dated
   2027-01-05, to her unpaid flock of 2026-12-16, as she might in place of her next flock. It was
   accepted. She lost her 600, and Bob gained 250.
5. **A run doesn't say that a closed week needs correcting.** Dee's late flock was posted after the
   close. The next run offered Ann 10,600 and Dee nothing, though a correction would make that 10,200
   and 11,000. Only `GET /weeks` showed it.
6. **The same flock can be placed twice, and paid twice.** I placed Ann's again, with the same house and
   date. Plants were offered two that differed only by id. With the same records entered for both, she
   was owed 21,200. An `Idempotency-Key` stops a retry, but not a second manager.
7. **One grower can keep a close with a version from going through.** Cy logged one gram of feed after
   each reading, and all 20 closes got `week_changed`, though nobody's pay had moved. The manager has
   to find and disable him, or close without a version.

## 2027-01-07, of 773253b
**No bug was found.** All of this ran on the built server.

- **Pay.** 40 random histories of 500 steps matched a new model in exact fractions, over three weeks:
  entries, voidings, rates, closes, reopenings, corrections, advances and runs, with extreme weights
  and rates. So did all 2,488 adjustments' `changes`, for managers and growers, on pages of any size.
- **Input.** Odd numbers, dates, weeks, names, cursors, filters and bodies for a close.
- **Callers.** A stranger, a plant and a rival grower on the routes that read. Tokens after a logout,
  a reset and a disabling. Two managers disabling each other at once.
- **Repeats.** 16 at once of a close, a correction, a run, a voiding, a reopening and an advance with
  one key. A retry after a restart, and at the daily limit.
- **Data.** Twelve kills while busy lost nothing. The server won't start on a journal that's cut short,
  damaged, missing or in use. The three older builds' data can be corrected and paid out.
- **Size.** With 104 weeks of 1,000 flocks and 208,000 payments, each list took under 0.5 s.

### For the owner to decide
None of these breaks a written rule, but each could hurt someone. Unless it says otherwise, flocks and
rates are as in TICKET.md's cases.

1. **One stray load takes a flock out of its week, and the close doesn't say so.** A plant posted 1 bird,
   dated 2027-01-05, to Ann's finished flock of 2026-12-16. Her week then closed without her, with
   `held: []` and `needs_correction: false`. Her flock shows as unreconciled in a week that isn't over.
   A version catches this only if the load comes after the reading. Should a close name such flocks?
2. **Averages can give away each neighbor's conversion, even with several neighbors.** README.md
   accepts this only for one. Bob delivered before the close, and Cy and Dee were each added by a
   correction. Ann saw a bonus of 500, and then `changes` with averages of 1.820 and 1.740. If she
   guesses that their flocks weigh about the same, that gives 1.80, 1.84 and 1.58, which are right.
   She isn't told whose they are. The ticket asks for these figures.
3. **A manager who leaves can keep a way in.** Max added a manager called `spare`, and was then
   disabled. `spare` still signed in. README.md warns of this, but no list says who added an account or
   chose its password, so nobody can look up which accounts to change.
4. **One grower's feed figure moves everyone's pay,** as README.md accepts. With 920,000 kg for Cy's
   92,000, Ann and Bob were each due the ceiling, 12,500. With 1 kg, Cy was due 12,500, and Ann lost her
   600. Nothing in the report flags either.
5. **Rates that are set for the wrong week can't be withdrawn.** After a mistyped `PUT /rates/2027-12-13`,
   they can only be replaced, so that week will override whatever is later set for the weeks before it.
6. **A week of 45,000 flocks can't be closed.** It got 422 `over_cpu` after a second, and saved nothing.
   A close can't be split. 30,000 were closed and corrected, but only just inside that second, so a
   slower machine would stop sooner. That's far more flocks than one company has in a week.

These accepted limits were also tried, and are as README.md says: a shortfall logged as deaths before
the load, a plant finding a flock's weight by huge loads, a correction lowering a blameless grower's
pay, and old payments being owed again after an upgrade.
