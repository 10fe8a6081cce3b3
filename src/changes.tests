import ./pay { Rates }
import ./samples
import ./tally { Tally }

const alone = Statement {
  totals: Tally {},
  conversion: 1.7,
  average: none,
  other_growers: 0,
  rates: samples.rates,
  base: 10_000,
  bonus: 0,
}

test "the figures come in order, each with the decimal places that it has in a statement" {
  rates = Rates { base_per_kg: 0.19, bonus_per_kg_saved: 0.12, max_bonus_per_kg: 0.003 }
  now = Statement { ..alone, average: 1.82, other_growers: 2, rates, base: 9_500, bonus: 150 }
  expect between(alone, now).map(change => json.encode(change)) == [
    `{"figure":"base_per_kg","was":0.2000,"now":0.1900}`,
    `{"figure":"bonus_per_kg_saved","was":0.1000,"now":0.1200}`,
    `{"figure":"max_bonus_per_kg","was":0.0500,"now":0.0030}`,
    `{"figure":"other_growers","was":0,"now":2}`,
    `{"figure":"average","was":null,"now":1.820}`,
    `{"figure":"base","was":10000.00,"now":9500.00}`,
    `{"figure":"bonus","was":0.00,"now":150.00}`,
  ]
}

test "nothing is listed if only the flock's own totals and conversion differ" (
  was: Statement,
  totals: Tally,
  conversion: Conversion?,
) {
  expect between(was, Statement { ..was, totals, conversion }).is_empty()
}
