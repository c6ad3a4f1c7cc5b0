// Everything that changes with time.
import ./physics/brew { Brew, steps_per_second }
import ./physics/kettle { Hand }
import ./physics/recipe { Recipe }

// The kettle follows `recipe`, until a person pours.
pub type World { pub readonly brew: Brew, pub readonly recipe: Recipe?, steps: Size = 0 }

pub fn World.new() -> World { World { brew: Brew(:medium, 1), recipe: :circles } }

// The seconds that shaders animate by. They start again each hour, to stay precise as an F32.
pub fn World.time(self) -> F32 { F32(@steps % (3600 * steps_per_second)) / steps_per_second }

pub fn World.step(edit self, hand: Hand) {
  @steps += 1
  if hand.is_pouring { @recipe = none }
  @brew.step(@recipe?.hand(@brew.seconds()) else hand)
}
