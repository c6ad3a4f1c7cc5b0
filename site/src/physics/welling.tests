import ./bed

test "a flooded cell fills those above it, and the rest of its water joins the pool" {
  var flooded = bed.lay(:medium, 20_000)
  flooded.pour(cone.cell_at(40, bed.fresh_top + 2), 20_000)
  step(edit flooded)

  column = List.filled_by(5, k => flooded.spots[cone.cell_at(40, bed.fresh_top - 1 + k)].water.bulk)
  expect column == [0, 5750, 5750, 5750, 0]
  expect flooded.spots[spots.pool(40)].water.bulk == 2750
}
