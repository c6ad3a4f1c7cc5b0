test "water that's poured at one side comes to rest level" {
  var ledger = bed.lay(:medium, 400 * cone.cell_bulk), standing = Pool()
  tops = bed.top_rows(ledger)
  for _ in 0..2000 {
    ledger.pour(spots.pool(20), cone.cell_bulk)
    standing.step(edit ledger, tops)
  }

  // The cone is about 79 cells wide there, so 400 cells of water stand about 5 deep.
  for column in 15..81 { expect 4.9 < depth(ledger, column) < 5.2 }
  expect depth(ledger, 2) == 0
}
