// The verdict on a cup. It's given nothing but the cup, so it can't know the grind or the pour.
import ./cup { Cup }
import ./portion { Flavor, Portion }

// Flavor is counted in finer units than water, and this many of them weigh as much as one of water.
pub const flavor_units = 300

pub type Verdict = empty | water | hollow | thin | sour | bitter | heavy | balanced

// How much of the drink's weight is flavor, in hundredths of a percent.
pub fn strength(drink: Portion) -> Int {
  claim if drink.bulk > 0 {
    reaches(drink, result) and not reaches(drink, result + 1)
  } else {
    result == 0
  }

  if drink.bulk == 0 { 0 } else { drink.all_flavor() * 10_000 / (drink.bulk * flavor_units) }
}

// Whether a drink is at least that strong. Three units of flavor to one of water make one percent.
spec fn reaches(drink: Portion, hundredths: Int) -> Bool {
  100 * (drink.sour + drink.sweet + drink.bitter) >= hundredths * 3 * drink.bulk
}

// One flavor's percentage of all three, rounded down.
pub fn share(drink: Portion, flavor: Flavor) -> Int {
  if drink.all_flavor() == 0 { 0 } else { drink.amount(flavor) * 100 / drink.all_flavor() }
}

pub fn judge(tasted: Cup) -> Verdict {
  spec drink = tasted.contents
  claim (result == :empty) == (drink.bulk == 0)

  // A cup is never blamed for a flavor that it has little of.
  claim if result == :sour { 3 * drink.sour > drink.all_flavor() }
  claim if result == :bitter or result == :hollow { 5 * drink.bitter > drink.all_flavor() }

  // It's only praised if sweetness leads, and it's from one to two percent flavor.
  claim if result == :balanced { drink.sweet > drink.sour and drink.sweet > drink.bitter }
  claim if result == :balanced { 3 * drink.bulk <= drink.all_flavor() <= 6 * drink.bulk }

  // A cup that's plainly good is always praised.
  spec is_sweet = drink.sweet > drink.sour and drink.sour >= 2 * drink.bitter
  claim if is_sweet and 4 * drink.bulk <= drink.all_flavor() <= 5 * drink.bulk {
    result == :balanced
  }

  taste(tasted.contents)
}

fn taste(drink: Portion) -> Verdict {
  if drink.bulk == 0 { return :empty }
  is_bitter = share(drink, :bitter) >= 24
  is_sour = drink.sour >= drink.sweet
  describe(strength(drink), is_bitter, is_sour)
}

table describe(hundredths: Int, is_bitter: Bool, is_sour: Bool) -> Verdict {
  0..=14    | _    | _    => :water
  15..=129  | true | _    => :hollow
  _         | true | _    => :bitter
  _         | _    | true => :sour
  15..=129  | _    | _    => :thin
  130..=180 | _    | _    => :balanced
  _         | _    | _    => :heavy
}

// Says just which cups get each verdict. Its numbers are its own, so a band can't move unnoticed.
pub proof fn each_verdict_has_its_band(tasted: Cup) {
  require tasted.contents.bulk > 0 and judge(tasted) returns _

  spec drink = tasted.contents
  spec called = judge(tasted)
  spec is_coffee = reaches(drink, 15)
  spec is_weak = not reaches(drink, 130)
  spec is_strong = reaches(drink, 181)
  spec is_harsh = 100 * drink.bitter >= 24 * (drink.sour + drink.sweet + drink.bitter)
  spec is_sweet = drink.sweet > drink.sour

  claim (called == :water) == not is_coffee
  claim (called == :hollow) == (is_coffee and is_harsh and is_weak)
  claim (called == :bitter) == (is_harsh and not is_weak)
  claim (called == :sour) == (is_coffee and not is_harsh and not is_sweet)
  claim (called == :thin) == (is_coffee and not is_harsh and is_sweet and is_weak)
  claim (called == :balanced) == (not is_harsh and is_sweet and not is_weak and not is_strong)
  claim (called == :heavy) == (not is_harsh and is_sweet and is_strong)
}

// Cups that hold the same things get the same verdict, in whatever order they were filled.
pub proof fn only_the_contents_count(first: Cup, second: Cup) {
  claim if first.contents == second.contents { judge(first) == judge(second) }
}
