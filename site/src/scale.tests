import ./rules/portion { Portion }

test "the scale rounds down, and its ratio goes by the whole grams that it shows" {
  var ledger = Ledger([Portion {}], 250 * gram)
  expect Scale(ledger) == Scale { poured: 0, left: 250, ratio: 0, extracted: 0 }

  ledger.pour(0, 2 * gram - 1)
  expect Scale(ledger) == Scale { poured: 1, left: 249, ratio: 0, extracted: 0 }

  ledger.pour(0, 250 * gram)
  expect Scale(ledger) == Scale { poured: 250, left: 0, ratio: 156, extracted: 0 }
}

test "flavor only counts as extracted once it has dripped" {
  // This is a unit short of 3.2 grams of flavor, which would be 20%.
  grounds = Portion { bulk: 1, sour: 36_000_000, sweet: 72_000_000, bitter: 7_199_999 }
  var ledger = Ledger([grounds], 250 * gram)
  ledger.pour(0, gram)
  ledger.dissolve(0, grounds)
  expect Scale(ledger).extracted == 0

  _ = ledger.drip(0, gram)
  expect Scale(ledger).extracted == 199
}
