import ./kettle { Hand }

test "there's a river for each share of the water, and they all rise near the pour" {
  var poured = Brew(:coarse, 1)
  expect trace_all(poured).is_empty()

  while not poured.is_finished { poured.step(Hand { at: vec2(12, 0), is_pouring: true }) }
  rivers = trace_all(poured)
  shares = cone.to_cells(poured.cups.under_cone.contents.bulk) / water_per_river
  expect (F32(rivers.size) - shares).abs() < 1

  // The pour makes a puddle about 18 cells wide, which spreads farther over a clump.
  sources = rivers.map(river => river[river.size - 1])
  expect sources.all(source => source.y <= bed.fresh_top and 0 < source.x < 24)
  expect (sources[sources.size / 2].x - 12).abs() < 3
}

test "the rivers stay as they are while no water moves" {
  set_time_limit(120s)
  var poured = Brew(:coarse, 1)
  hand = Hand { at: vec2(12, 0), is_pouring: false }
  while poured.seconds() < 120 {
    poured.step(Hand { ..hand, is_pouring: poured.seconds() < 10 })
  }

  drained = copy poured
  while poured.seconds() < 180 { poured.step(hand) }
  expect poured.ledger.spots.map(it => it.water_seen)
    == drained.ledger.spots.map(it => it.water_seen)
  expect not trace_all(drained).is_empty() and trace_all(poured) == trace_all(drained)
}
