fn tally_of(records: [Record]) -> Tally? {
  var total = Tally {}
  for record in records { total = try total.plus(record.tally()) }
  total
}

test "records add up under their own headings" {
  total = tally_of([
    :placement(1_000),
    :feed(2_000.5),
    :deaths(30),
    :feed(1_999.5),
    :delivery(500, 1_250),
    :delivery(465, 1_150.25),
    :loss(5),
  ])

  expect total == Tally {
    chicks_placed: 1_000,
    deaths: 30,
    birds_received: 965,
    approved_losses: 5,
    feed_kg: 4_000,
    live_weight_kg: 2_400.25,
  }
}

test "one bird too few or too many isn't reconciled" {
  received = each(94, 95, 96)
  tally = Tally { chicks_placed: 100, deaths: 3, approved_losses: 2, birds_received: received }
  expect tally.birds_unaccounted() == 95 - received
  expect tally.is_reconciled() == (received == 95)
}

test "taking a record away undoes adding it" (start: Tally, record: Record) {
  if start.plus(record.tally()) is some(total) { expect total.minus(record.tally()) == start }
}

expect tally_of([:feed(9_999_999.999), :feed(0.001)]) is not none
expect tally_of([:feed(10_000_000), :feed(0.001)]) is none
expect tally_of([:deaths(10_000_000), :deaths(1)]) is none

expect conversion(4_000, 2_400) == 1.667
expect conversion(4_000, 0) is none
expect conversion(10_000_000, 0.001) == 10_000_000_000
