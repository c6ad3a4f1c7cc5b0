// The panel from which a person sets up a brew.
import icons { Icon }
import ./lenses { Lenses }
import ./session
import ../physics/grind { Grind }
import ../physics/recipe { Recipe }

pub view Controls() {
  <section class="controls stack" aria-label="Controls">
    <div>
      <h2>"Grind"</h2>
      <div class="segmented" role="group" aria-label="Grind">
        for size in Grind.all {
          <button aria-pressed={session.latest.grind == size} on.click={session.ask(:grind(size))}>
            {size.label}
          </button>
        }
      </div>
    </div>
    <button class="primary" on.click={session.ask(:fresh_bed)}>
      <Icon name={icons.bean}/>"Fresh bed"
    </button>
    <div>
      <h2>"Watch a pour"</h2>
      <div class="recipes" role="group" aria-label="Watch a pour">
        for way in Recipe.all {
          <button
            class="ghost"
            aria-pressed={session.latest.recipe == way}
            on.click={session.ask(:watch(way))}
          >
            <Icon name={icons.play}/>{way.label}
          </button>
        }
      </div>
    </div>
    <Lenses/>
  </section>
}
