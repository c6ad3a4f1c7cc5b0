// The tabs that choose how to look at the bed, with a legend for each.
import shading { Rgb }
import widgets/tabs
import ./session
import ../drawing/palette
import ../lens { Lens }

table legend(lens: Lens) -> (Str, Str, Str) {
  :water  => ("Dry grounds", "Soaked", "Washed bare")
  :flavor => ("All left", "Only bitter left", "None")
  :map    => ("Stayed dry", "Fair share", "Flooded")
}

table Water | label: Str | color: Rgb {
  plain     | "Plain"    | palette.clear_water
  sour      | "Sour"     | palette.sour
  sweet     | "Sweet"    | palette.sweet
  bitter    | "Bitter"   | palette.bitter
}

pub view Lenses() {
  live chosen = session.latest.lens

  <div>
    <h2>"Look inside"</h2>
    <tabs.Tabs
      id="lenses"
      aria-label="Ways to see the bed"
      items={Lens.all}
      selected={@chosen}
      on.select={session.ask(:look(value))}
    >
      view label(lens) { {lens.label} }
    </tabs.Tabs>
    <tabs.Panel id="lenses">
      (first, middle, last) = legend(@chosen)
      <div class="legend legend-{@chosen.name}">
        <small>{first}</small>
        <small>{middle}</small>
        <small>{last}</small>
      </div>
      if @chosen == :water { <WaterKey/> }
    </tabs.Panel>
  </div>
}

view WaterKey() {
  <div class="key">
    <p>"The water between them"</p>
    <ul>
      for water in Water.all {
        color = water.color.to_srgb() * 255
        <li>
          <span style.background-color="rgb({color.r.round()} {color.g.round()} {color.b.round()})"></span>
          {water.label}
        </li>
      }
    </ul>
  </div>
}
