// Some grounds or some water, with the flavors that are in it. Everything is counted in whole
// units, so nothing is lost to rounding.

pub type Flavor = sour | sweet | bitter

// `bulk` is how much there is of the grounds or the water itself.
pub data Portion { bulk: Size = 0, sour: Size = 0, sweet: Size = 0, bitter: Size = 0 }

pub fn Portion.amount(self, flavor: Flavor) -> Size {
  match flavor {
    :sour => @sour
    :sweet => @sweet
    :bitter => @bitter
  }
}

pub fn Portion.all_flavor(self) -> Int { @sour + @sweet + @bitter }

pub fn Portion.with_added(self, other: Portion) -> Portion {
  claim result.bulk == @bulk + other.bulk
  claim every flavor: Flavor {
    result.amount(flavor) == @amount(flavor) + other.amount(flavor)
  }

  Portion {
    bulk: @bulk + other.bulk,
    sour: @sour + other.sour,
    sweet: @sweet + other.sweet,
    bitter: @bitter + other.bitter,
  }
}

// Whether some water is an earlier portion with more added. No flavor comes without water.
pub spec fn has_only_grown(was: Portion, now: Portion) -> Bool {
  (now.bulk > was.bulk or now == was)
    and now.sour >= was.sour
    and now.sweet >= was.sweet
    and now.bitter >= was.bitter
}

// Takes out that much bulk, or all that there is, along with its fair share of each flavor.
pub fn Portion.scoop(edit self, bulk: Size) -> Portion {
  claim result.bulk == min(bulk, old @bulk) and @bulk + result.bulk == old @bulk
  claim every flavor: Flavor {
    @amount(flavor) + result.amount(flavor) == (old self).amount(flavor)
  }

  claim if bulk < old @bulk {
    every flavor: Flavor {
      result.amount(flavor) == (old self).amount(flavor) * bulk / old @bulk
    }
  }

  if bulk >= @bulk { return replace(edit self, Portion {}) }
  taken = @leach(Portion {
    sour: @sour * bulk / @bulk,
    sweet: @sweet * bulk / @bulk,
    bitter: @bitter * bulk / @bulk,
  })

  @bulk -= bulk
  Portion { ..taken, bulk }
}

// Takes out as much of the wanted flavors as there is, and leaves the bulk.
pub fn Portion.leach(edit self, wanted: Portion) -> Portion {
  taken = Portion {
    sour: min(@sour, wanted.sour),
    sweet: min(@sweet, wanted.sweet),
    bitter: min(@bitter, wanted.bitter),
  }

  @sour -= taken.sour
  @sweet -= taken.sweet
  @bitter -= taken.bitter
  taken
}

// The other claims speak of flavors through these two helpers, so neither may leave one out.
pub proof fn every_flavor_is_counted(portion: Portion) {
  claim portion.amount(:sour) == portion.sour
    and portion.amount(:sweet) == portion.sweet
    and portion.amount(:bitter) == portion.bitter
  claim portion.all_flavor() == portion.sour + portion.sweet + portion.bitter
}

test "a scoop takes its share of each flavor, and what's rounded off stays behind" {
  var portion = Portion { bulk: 10, sour: 100, sweet: 7, bitter: 1 }
  expect portion.scoop(3) == Portion { bulk: 3, sour: 30, sweet: 2 }
  expect portion.scoop(99) == Portion { bulk: 7, sour: 70, sweet: 5, bitter: 1 }
  expect portion == Portion {}
}
