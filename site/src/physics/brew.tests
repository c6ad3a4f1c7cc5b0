import shading { vec2 }
import ../rules/verdict { share, strength }

fn pour_at(edit brew: Brew, x: F32, seconds: Int) {
  for _ in 0..seconds * steps_per_second {
    brew.pour(x, 5 * gram / steps_per_second)
    brew.step()
  }
}

fn spot_at(brew: Brew, x: F32, y: F32) -> ledger.Spot {
  brew.ledger.spots[cone.cell_near(vec2(x, y))]
}

test "a pour at one side wets the grounds below it, and leaves the far side dry" {
  var brew = Brew(:medium, 1)
  pour_at(edit brew, -18, 6)
  expect spot_at(brew, -18, 20).water.bulk > 3000
  expect spot_at(brew, 28, 18).water_seen == 0
}

test "water gets through a coarser grind sooner" {
  in_cup = Grind.all.map(size => {
    var brew = Brew(size, 1)
    pour_at(edit brew, 0, 15)
    brew.ledger.cup.contents.bulk
  })

  expect in_cup[0] < in_cup[1] < in_cup[2]
}

test "pressure keeps the cells at the bottom from overfilling" {
  var brew = Brew(:coarse, 1)
  pour_at(edit brew, 0, 15)
  expect brew.seepage.pores[cone.cell_near(vec2(0, 50))].pressure > 5
  expect brew.seepage.pores.all(pore => pore.excess < 0.1)
}

test "the first drips are strong and sour, and later ones are weaker and more bitter" {
  var brew = Brew(:medium, 1)
  pour_at(edit brew, 0, 40)
  layers = brew.ledger.cup.layers
  (first, late) = (layers[0], layers[layers.size - 2])
  expect first.sour > first.sweet > first.bitter
  expect late.sweet > late.sour
  expect share(late, :bitter) > 2 * share(first, :bitter)
  expect strength(first) > 2 * strength(late)
}
