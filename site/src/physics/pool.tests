test "water that's poured at one side comes to rest level" {
  var ledger = bed.lay(:medium, 400 * cone.cell_bulk), standing = Pool()
  tops = bed.top_rows(ledger)
  for _ in 0..2000 {
    ledger.pour(spots.pool(20), cone.cell_bulk)
    standing.step(edit ledger, tops)
  }

  // The cone is about 79 cells wide there, so 400 cells of water stand about 5 deep.
  for column in 15..81 { expect 4.9 < depth(ledger, column) < 5.2 }
  expect depth(ledger, 2) == 0
}

test "a wave runs up each wall past the rim, but not over the paper" {
  var ledger = bed.lay(:medium, 1200 * cone.cell_bulk), standing = Pool()
  tops = bed.top_rows(ledger)
  for column in 15..81 { ledger.pour(spots.pool(column), 18 * cone.cell_bulk) }

  wall = each(0, columns - 1)
  var crest: F32 = 1
  for _ in 0..300 {
    standing.step(edit ledger, tops)
    crest = min(crest, level(ledger, tops, wall))
  }

  expect -2 < crest < 0
}
