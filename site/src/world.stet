// Everything that changes with time.
import ./physics/brew { Brew, steps_per_second }
import ./physics/recipe { Recipe }

pub type World { pub readonly brew: Brew, steps: Size = 0 }

pub fn World.new() -> World { World { brew: Brew(:medium, 1) } }

// The seconds that shaders animate by. They start again each hour, to stay precise as an F32.
pub fn World.time(self) -> F32 { F32(@steps % (3600 * steps_per_second)) / steps_per_second }

pub fn World.step(edit self) {
  @steps += 1
  @brew.step(Recipe.circles.hand(@brew.seconds()))
}
