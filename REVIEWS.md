# Reviews

## 2027-01-07, of 773253b
**No bug was found.** All of this ran on the built server.

- **Pay.** 40 random histories of 500 steps matched a new model in exact fractions, over three weeks:
  entries, voidings, rates, closes, reopenings, corrections, advances and runs, with extreme weights
  and rates. So did all 2,488 adjustments' `changes`, for managers and growers, on pages of any size.
- **Input.** Odd numbers, dates, weeks, names, cursors, filters and bodies for a close.
- **Callers.** A stranger, a plant and a rival grower on the routes that read. Tokens after a logout,
  a reset and a disabling. Two managers disabling each other at once.
- **Repeats.** 16 at once of a close, a correction, a run, a voiding, a reopening and an advance with
  one key. A retry after a restart, and at the daily limit.
- **Data.** Twelve kills while busy lost nothing. The server won't start on a journal that's cut short,
  damaged, missing or in use. The three older builds' data can be corrected and paid out.
- **Size.** With 104 weeks of 1,000 flocks and 208,000 payments, each list took under 0.5 s.

### For the owner to decide
None of these breaks a written rule, but each could hurt someone. Unless it says otherwise, flocks and
rates are as in TICKET.md's cases.

1. **One stray load takes a flock out of its week, and the close doesn't say so.** A plant posted 1 bird,
   dated 2027-01-05, to Ann's finished flock of 2026-12-16. Her week then closed without her, with
   `held: []` and `needs_correction: false`. Her flock shows as unreconciled in a week that isn't over.
   A version catches this only if the load comes after the reading. Should a close name such flocks?
2. **Averages can give away each neighbor's conversion, even with several neighbors.** README.md
   accepts this only for one. Bob delivered before the close, and Cy and Dee were each added by a
   correction. Ann saw a bonus of 500, and then `changes` with averages of 1.820 and 1.740. If she
   guesses that their flocks weigh about the same, that gives 1.80, 1.84 and 1.58, which are right.
   She isn't told whose they are. The ticket asks for these figures.
3. **A manager who leaves can keep a way in.** Max added a manager called `spare`, and was then
   disabled. `spare` still signed in. README.md warns of this, but no list says who added an account or
   chose its password, so nobody can look up which accounts to change.
4. **One grower's feed figure moves everyone's pay,** as README.md accepts. With 920,000 kg for Cy's
   92,000, Ann and Bob were each due the ceiling, 12,500. With 1 kg, Cy was due 12,500, and Ann lost her
   600. Nothing in the report flags either.
5. **Rates that are set for the wrong week can't be withdrawn.** After a mistyped `PUT /rates/2027-12-13`,
   they can only be replaced, so that week will override whatever is later set for the weeks before it.
6. **A week of 45,000 flocks can't be closed.** It got 422 `over_cpu` after a second, and saved nothing.
   A close can't be split. 30,000 were closed and corrected, but only just inside that second, so a
   slower machine would stop sooner. That's far more flocks than one company has in a week.

These accepted limits were also tried, and are as README.md says: a shortfall logged as deaths before
the load, a plant finding a flock's weight by huge loads, a correction lowering a blameless grower's
pay, and old payments being owed again after an upgrade.
