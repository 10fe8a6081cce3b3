fn split(owed: Money, debt: Money) -> Split? {
  Balance { earned: owed, paid_out: 0, recovered: 0, owed, debt }.split()
}

test "a payout recovers the debt, up to a quarter of what's owed, rounded down" {
  expect split(0.03, 100) == Split { recovered: 0, amount: 0.03 }
  expect split(0.04, 100) == Split { recovered: 0.01, amount: 0.03 }
  expect split(0.07, 100) == Split { recovered: 0.01, amount: 0.06 }
  expect split(400, 99.99) == Split { recovered: 99.99, amount: 300.01 }
  expect split(400, 100.01) == Split { recovered: 100, amount: 300 }
  expect split(0, 100) is none and split(-0.01, 0) is none
}
