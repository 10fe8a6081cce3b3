# Notes

## Open questions
- **A bonus says something about other growers.** If just one other grower delivered in a week, the
  average is that grower's conversion. A statement then leaves the average out, but a grower who
  earned a bonus can work it out from the amount. Only withholding the bonus would stop that, and
  the spec says to pay it. Is that acceptable?
- **Growers report the feed that their own bonus depends on,** and the spec has nothing to check it
  against. For now the manager sees every conversion before closing a week, can correct the feed,
  and sets a ceiling on the bonus. Should the feed mill's tickets be recorded too?
- **A correction can lower the pay of a grower who made no mistake,** since it moves the week's
  average. Should the company bear that instead?

## Rules that must always hold
1. No flock is paid until chicks placed equal deaths plus birds received plus approved losses.
2. None of my own flocks counts in the average that my flock is measured against.
3. No other grower sees my records.
4. I get base pay for every kilogram that I delivered, and a bonus only for beating the average.
5. No flock is paid twice: its payments add up to what it was last settled at.
6. Nobody rewrites the past. A payment never changes, a mistaken entry is voided in plain view, and
   a flock's records stay as they are for as long as it's paid.
7. Only a manager places chicks, approves losses, sets rates and pays. A grower logs only for their
   own flocks, and can't report their own deliveries.
