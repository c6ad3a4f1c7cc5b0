// The verdict on a cup. It's given nothing but the cup, so it can't know the grind or the pour.
import ./cup { Cup }
import ./portion { Flavor, Portion }

// Flavor is counted in finer units than water, and this many of them weigh as much as one of water.
const flavor_units = 300

pub type Verdict = empty | water | hollow | thin | sour | bitter | heavy | balanced

// How much of the drink's weight is flavor, in hundredths of a percent.
pub fn strength(drink: Portion) -> Int {
  if drink.bulk == 0 { 0 } else { drink.all_flavor() * 10_000 / (drink.bulk * flavor_units) }
}

// One flavor's percentage of all three, rounded down.
pub fn share(drink: Portion, flavor: Flavor) -> Int {
  if drink.all_flavor() == 0 { 0 } else { drink.amount(flavor) * 100 / drink.all_flavor() }
}

pub fn judge(tasted: Cup) -> Verdict {
  spec drink = tasted.contents
  claim (result == :empty) == (drink.bulk == 0)

  // A cup is never blamed for a flavor that it has little of.
  claim if result == :sour { 3 * drink.sour > drink.all_flavor() }
  claim if result == :bitter or result == :hollow { 5 * drink.bitter > drink.all_flavor() }

  // It's only praised if sweetness leads, and it's from one to two percent flavor.
  claim if result == :balanced { drink.sweet > drink.sour and drink.sweet > drink.bitter }
  claim if result == :balanced { 3 * drink.bulk <= drink.all_flavor() <= 6 * drink.bulk }

  // A cup that's plainly good is always praised.
  spec is_sweet = drink.sweet > drink.sour and drink.sour >= 2 * drink.bitter
  claim if is_sweet and 4 * drink.bulk <= drink.all_flavor() <= 5 * drink.bulk {
    result == :balanced
  }

  taste(tasted.contents)
}

fn taste(drink: Portion) -> Verdict {
  if drink.bulk == 0 { return :empty }
  is_bitter = share(drink, :bitter) >= 24
  is_sour = drink.sour >= drink.sweet
  describe(strength(drink), is_bitter, is_sour)
}

table describe(hundredths: Int, is_bitter: Bool, is_sour: Bool) -> Verdict {
  0..=14    | _    | _    => :water
  15..=129  | true | _    => :hollow
  _         | true | _    => :bitter
  _         | _    | true => :sour
  15..=129  | _    | _    => :thin
  130..=180 | _    | _    => :balanced
  _         | _    | _    => :heavy
}

// Cups that hold the same things get the same verdict, in whatever order they were filled.
pub proof fn only_the_contents_count(first: Cup, second: Cup) {
  claim if first.contents == second.contents { judge(first) == judge(second) }
}
