// The tabs that choose how to look at the bed, with a legend for each.
import widgets/tabs
import ./session
import ../lens { Lens }

table legend(lens: Lens) -> (Str, Str, Str) {
  :water  => ("Dry grounds", "Soaked", "Washed bare")
  :flavor => ("All left", "Only bitter left", "None")
  :map    => ("Stayed dry", "Fair share", "Flooded")
}

pub view Lenses() {
  live chosen = session.latest.lens

  <div>
    <h2>"Look inside"</h2>
    <tabs.Tabs
      id="lenses"
      aria-label="Ways to see the bed"
      items={Lens.all}
      selected={@chosen}
      on.select={session.ask(:look(value))}
    >
      view label(lens) { {lens.label} }
    </tabs.Tabs>
    <tabs.Panel id="lenses" class="legend legend-{@chosen.name}">
      (first, middle, last) = legend(@chosen)
      <small>{first}</small>
      <small>{middle}</small>
      <small>{last}</small>
    </tabs.Panel>
  </div>
}
