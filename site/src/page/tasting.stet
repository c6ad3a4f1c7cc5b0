// The panel that tells how the cup tastes, and where the flavors are.
import ./figure { Figure }
import ./session
import ../rules/cup { gram }
import ../rules/portion { Flavor, Portion }
import ../rules/verdict { Verdict }
import ../tally { Split }

table headline(taste: Verdict) -> Str {
  :empty    => "Nothing yet"
  :water    => "Hot water"
  :hollow   => "Hollow and harsh"
  :thin     => "Thin"
  :sour     => "Sharp and sour"
  :bitter   => "Bitter"
  :heavy    => "Rich and syrupy"
  :balanced => "Sweet and balanced"
}

table remark(taste: Verdict) -> Str {
  :empty    => "Not a drop has reached the cup."
  :water    => "This has hardly met the coffee."
  :hollow   => "Weak, yet bitter. It came through grounds that had little else left to give."
  :thin     => "Pleasant, but faint. It wants more time in more of the bed."
  :sour     => "Sourness comes out first, and sweetness hasn't caught up."
  :bitter   => "The sweetness is buried. Pour lower and wider, or grind coarser."
  :heavy    => "Sweet, but very strong. More water would open it up."
  :balanced => "Sweetness leads, with a bright edge and a clean finish."
}

table flavor_label(flavor: Flavor) -> Str {
  :sour   => "Sour"
  :sweet  => "Sweet"
  :bitter => "Bitter"
}

fn weight_text(drink: Portion) -> Text {
  if 0 < drink.bulk < gram { "<1 g" } else { "{drink.bulk / gram} g" }
}

fn strength_text(drink: Portion) -> Text {
  hundredths = verdict.strength(drink)
  "{hundredths / 100}.{(hundredths % 100).zero_pad(2)}%"
}

pub view Judgment() {
  live is_final = session.latest.stage == :finished

  <div class="judgment" role="status">
    <h2>
      if @is_final { "The verdict" } else { "The cup so far" }
    </h2>
    <p id="verdict">
      if @is_final and session.latest.verdict == :empty {
        "The cup is empty"
      } else {
        {headline(session.latest.verdict)}
      }
    </p>
    <p class="remark">{remark(session.latest.verdict)}</p>
  </div>
}

pub view Tasting() {
  <section class="tasting stack" aria-label="Tasting">
    <div>
      <h2>"Where each flavor is"</h2>
      for flavor in Flavor.all {
        <FlavorBar flavor={flavor} split={session.latest.tally.split(flavor)}/>
      }
    </div>
    <Figures/>
    if not session.latest.on_counter.is_empty() { <Counter/> }
  </section>
}

view FlavorBar(flavor: Flavor, split: Split) {
  <div class="flavor flavor-{flavor.name}">
    <strong>{flavor_label(flavor)}</strong>
    <small>"{split.grounds}% grounds · {split.water}% water · {split.cup}% cup"</small>
    <div class="flavor-bar">
      <span class="in-grounds" style.width="{split.grounds}%"></span>
      <span class="in-water" style.width="{split.water}%"></span>
      <span class="in-cup" style.width="{split.cup}%"></span>
    </div>
  </div>
}

view Figures() {
  live now = session.latest

  <dl class="figures">
    <Figure label="Time" value="{@now.seconds / 60}:{(@now.seconds % 60).zero_pad(2)}"/>
    <Figure label="In the cup" value={weight_text(@now.in_cup)}/>
    <Figure label="Strength" value={strength_text(@now.in_cup)}/>
    <Figure label="Still dry" value="{@now.tally.dry}%"/>
    <Figure label="Washed bare" value="{@now.tally.bare}%"/>
    <Figure label="Clogged" value="{@now.clogged}%"/>
  </dl>
}

// The tags under the cups have no room for all of this.
view Counter() {
  <div class="counter">
    <h2>"On the counter, latest first"</h2>
    <ol>
      for place, kept in session.latest.on_counter key place {
        drink = kept.cup.contents
        <li>
          <strong>
            if kept.number is some(number) { "cup {number} · " }
            {headline(kept.verdict())}
          </strong>
          <small>"{kept.grind.label} · {weight_text(drink)} · {strength_text(drink)}"</small>
        </li>
      }
    </ol>
  </div>
}
