const pinch = Portion { bulk: 10, sour: 30, sweet: 40, bitter: 50 }

test "flavor goes from wet grounds, through the water, to the cup" {
  var ledger = Ledger([pinch, Portion {}], 100)
  ledger.pour(0, 60)
  ledger.dissolve(0, Portion { sour: 99, sweet: 12, bitter: 6 })
  ledger.flow(0, 1, 30)
  drip = ledger.drip(1, 10)
  expect ledger.kettle == 40
  expect ledger.spots[0].grounds == Portion { bulk: 10, sweet: 28, bitter: 44 }
  expect drip == Portion { bulk: 10, sour: 5, sweet: 2, bitter: 1 } and ledger.dripped == drip
}

test "grounds that have drained dry give up nothing, and can't be washed away" {
  var ledger = Ledger([pinch, Portion {}], 100)
  ledger.pour(0, 500)
  ledger.flow(0, 1, 500)
  ledger.dissolve(0, pinch)
  ledger.wash_grounds(0, 1, 5)
  _ = ledger.drip(0, 5)
  expect ledger.spots[0].grounds == pinch
  expect ledger.dripped == Portion {}
}

test "grounds take their flavors along when they're washed away" {
  var ledger = Ledger([pinch, Portion {}], 100)
  ledger.pour(0, 10)
  ledger.wash_grounds(0, 1, 5)
  expect ledger.spots[1].grounds == Portion { bulk: 5, sour: 15, sweet: 20, bitter: 25 }
}

test "dust only moves where there's water" {
  var ledger = Ledger([pinch, pinch, Portion {}], 100, lodged: [9, 9], paper_parts: 1)
  ledger.pour(0, 10)
  for cell in 0..2 { ledger.stir_dust(cell, 6) }
  ledger.carry_dust(0, 1, 4)
  expect ledger.dust.adrift == [6, 0]

  ledger.flow(0, 1, 5)
  ledger.carry_dust(0, 1, 4)
  expect ledger.dust.adrift == [2, 4]

  // The first cell drains dry, and strands its dust.
  ledger.flow(0, 2, 5)
  ledger.carry_dust(0, 1, 2)
  for cell in 0..2 {
    ledger.settle_dust(cell, 1)
    ledger.trap_dust(cell, 0, 2)
  }

  expect ledger.dust.lodged == [3, 10] and ledger.dust.adrift == [2, 1]
  expect ledger.dust.caught == [2]
}

test "a shut kettle keeps its water, and what it had poured goes on" {
  var ledger = Ledger([pinch], 100)
  ledger.pour(0, 30)
  ledger.shut_kettle()
  ledger.pour(0, 30)
  expect ledger.kettle == 70 and ledger.drip(0, 100).bulk == 30
}
