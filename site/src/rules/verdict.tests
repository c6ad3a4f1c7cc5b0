// With this much water, three units of flavor make a hundredth of a percent.
fn verdict_on(sour: Size, sweet: Size, bitter: Size) -> Verdict {
  var filled = Cup()
  filled.receive(Portion { bulk: 100, sour, sweet, bitter })
  judge(filled)
}

test "each verdict has a cup that earns it" {
  expect judge(Cup()) == :empty
  expect verdict_on(0, 0, 0) == :water
  expect verdict_on(60, 80, 30) == :thin
  expect verdict_on(60, 80, 70) == :hollow
  expect verdict_on(200, 150, 50) == :sour
  expect verdict_on(120, 180, 150) == :bitter
  expect verdict_on(140, 190, 80) == :balanced
  expect verdict_on(280, 380, 160) == :heavy
}

test "a tie between sour and sweet is sour" {
  expect verdict_on(170, 170, 60) == :sour
  expect verdict_on(170, 171, 60) == :balanced
}

test "a cup is bitter from 24 percent, and thin below a strength of 1.3" {
  expect verdict_on(130, 175, 95) == :balanced
  expect verdict_on(130, 174, 96) == :bitter
  expect verdict_on(140, 180, 70) == :balanced
  expect verdict_on(140, 179, 70) == :thin
}

test "a cup is water below a strength of 0.15, whatever is in it" {
  expect verdict_on(15, 24, 5) == :water and verdict_on(15, 25, 5) == :thin
  expect verdict_on(44, 0, 0) == :water and verdict_on(45, 0, 0) == :sour
  expect verdict_on(0, 0, 44) == :water and verdict_on(0, 0, 45) == :hollow
}

test "a harsh cup is hollow below a strength of 1.3, and a sweet one is heavy from 1.81" {
  expect verdict_on(100, 139, 150) == :hollow and verdict_on(100, 140, 150) == :bitter
  expect verdict_on(180, 262, 100) == :balanced and verdict_on(180, 263, 100) == :heavy
}
