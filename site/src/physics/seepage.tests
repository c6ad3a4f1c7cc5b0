import random
import ./brew { Brew }
import ./kettle { Hand }

fn units(cells: F32) -> Int { (cells * cone.cell_bulk).round().to_int_clamped() }

// Takes a step of seepage alone, and squares what it records with what each cell has gained.
fn expect_a_true_record(poured: Brew) {
  var after = copy poured.ledger, seepage = copy poured.seepage
  tops = bed.top_rows(after)
  seepage.step(edit after, tops, List.filled_by(columns, column => drain.paper_ease(column)))

  pores = seepage.pores
  gains = List.filled_by(
    spots.count,
    at => after.spots[at].water.bulk - poured.ledger.spots[at].water.bulk,
  )
  for column, top in tops {
    for row in top..cone.depths[column] {
      cell = cone.cell_at(column, row)
      came = units(pores[cell - columns].flow.y) + units(pores[cell - 1].flow.x)
      went = units(pores[cell].flow.y) + units(pores[cell].flow.x)
      expect came - went == gains[cell]
      expect pores[cell].total_flow == poured.seepage.pores[cell].total_flow + pores[cell].flow
    }

    expect units(pores[cone.bottom_cell(column)].flow.y) == gains[spots.film(column)]
  }
}

// The map's rivers, the glints, the drifting dust and the scouring of flavor all go by this record.
test "the pores record just the water that moved, however a bed is poured on" {
  set_time_limit(120s)
  seed = each(1..=6)
  var dice = random.new(seed), poured = Brew(Grind.all[seed % 3], seed)
  for _ in 0..40 {
    hand = Hand {
      at: vec2(F32(dice.below(90) - 45), F32(-dice.below(25))),
      is_pouring: dice.below(3) > 0,
    }

    for _ in 0..dice.below(120) { poured.step(hand) }
    expect_a_true_record(poured)
  }
}
