// The labels of the cups and their numbers, which lie over the picture.
import shading { Vec2, vec2 }
import ./overlay { Pinned }
import ./session
import ../drawing/kitchen
import ../drawing/mug
import ../shelf

// A label is this many of the world's units from its cup, so that it doesn't touch the glass.
const gap: F32 = 0.6

fn below_cup(x: F32) -> Vec2 { vec2(x, kitchen.counter_y + gap) }

fn above_kept_cup(x: F32) -> Vec2 { vec2(x, kitchen.counter_y - mug.kept_height - gap) }

pub view Tags() {
  // Between the two cups that stand side by side.
  live apart = overlay.percent_between(below_cup(shelf.places[1]), below_cup(shelf.places[0])).x

  <ul class="tags" aria-label="Earlier cups" style.--apart="{@apart}vw">
    for place, kept in session.latest.on_counter key place {
      <Pinned at={below_cup(shelf.places[place])}>
        <strong>{kept.verdict().name}</strong>
        <small>{kept.grind.label}</small>
      </Pinned>
    }
  </ul>
  <ul class="cup-numbers" aria-hidden="true" style.--apart="{@apart}vw">
    for place, kept in session.latest.on_counter key place {
      number = kept.number else continue
      <Pinned at={above_kept_cup(shelf.places[place])}>"cup {number}"</Pinned>
    }
  </ul>
  if session.latest.cup_number is some(number) { <NumberUnderTheCone number={number}/> }
}

// The cone is above this cup, so its number goes below it.
view NumberUnderTheCone(number: Int) {
  percent = overlay.percent_at(below_cup(0))

  <div class="under-cone" role="group" aria-label="Under the cone">
    <strong style.left="{percent.x}%" style.top="{percent.y}%">"cup {number}"</strong>
  </div>
}
