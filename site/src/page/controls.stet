// The panel from which a person sets up a brew.
import icons { Icon }
import ./lenses { Lenses }
import ./session
import ../physics/grind { Grind }
import ../physics/recipe { Recipe }
import ../reading { Stage }

table hint(stage: Stage) -> Str {
  :watching => "The kettle is pouring by itself. Press and hold over the cone to take it."
  :waiting  => "Press and hold to pour. The higher you hold the kettle, the harder it pours."
  :gentle   => "A gentle pour. Try to wet every part of the bed evenly."
  :hard     => "A hard pour! It digs into the bed, and shakes dust loose."
  :brimming => "The water is near the rim, so the kettle pours only when there's room."
  :draining => "The kettle is empty. The last of the water is draining."
  :shut     => "You said that's enough water, so the kettle won't pour any more."
  :finished => "That's the last drip. Lay a fresh bed to brew again."
}

pub view Heading() {
  <hgroup>
    <h1>"Pouring Over Coffee"</h1>
    <div class="hints">
      <p id="hint">{hint(session.latest.stage)}</p>
      for stage in Stage.all { <p data-unseen={hint(stage)}></p> }
    </div>
  </hgroup>
}

pub view Controls() {
  <section class="controls stack" aria-label="Controls">
    <div>
      <h2>"Grind"</h2>
      <div class="segmented" role="group" aria-label="Grind">
        for size in Grind.all {
          <button aria-pressed={session.latest.grind == size} on.click={session.ask(:grind(size))}>
            {size.label}
          </button>
        }
      </div>
    </div>
    <button class="primary" on.click={session.ask(:fresh_bed)}>
      <Icon name={icons.bean}/>"Fresh bed"
    </button>
    <div>
      <h2>"Watch a pour"</h2>
      <div class="recipes" role="group" aria-label="Watch a pour">
        for way in Recipe.all {
          <button
            class="ghost"
            aria-pressed={session.latest.recipe == way}
            on.click={session.ask(:watch(way))}
          >
            <Icon name={icons.play}/>{way.label}
          </button>
        }
      </div>
    </div>
    <Lenses/>
  </section>
}
