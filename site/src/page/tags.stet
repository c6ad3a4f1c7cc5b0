// The labels of the cups and their numbers, which lie over the picture.
import shading { vec2 }
import ./session
import ../drawing/kitchen
import ../drawing/mug
import ../shelf

pub view Tags() {
  // The distance between the two cups that stand side by side, as a percentage of the window.
  live apart = (shelf.places[0] - shelf.places[1]) / session.shown.size.x * 100

  <ul class="tags" aria-label="Earlier cups" style.--apart="{@apart}vw">
    for place, kept in session.latest.on_counter key place {
      foot = vec2(shelf.places[place], kitchen.counter_y + 0.6)
      percent = (foot - session.shown.top_left) / session.shown.size * 100
      <li style.left="{percent.x}%" style.top="{percent.y}%">
        <strong>{kept.verdict().name}</strong>
        <small>{kept.grind.label}</small>
      </li>
    }
  </ul>
  <ul class="cup-numbers" aria-hidden="true" style.--apart="{@apart}vw">
    for place, kept in session.latest.on_counter key place {
      number = kept.number else continue
      rim = vec2(shelf.places[place], kitchen.counter_y - mug.kept_height - 0.6)
      percent = (rim - session.shown.top_left) / session.shown.size * 100
      <li style.left="{percent.x}%" style.top="{percent.y}%">"cup {number}"</li>
    }
  </ul>
  if session.latest.cup_number is some(number) { <NumberUnderTheCone number={number}/> }
}

// The cone is above this cup, so its number goes below it.
view NumberUnderTheCone(number: Int) {
  foot = vec2(0, kitchen.counter_y + 0.6)
  percent = (foot - session.shown.top_left) / session.shown.size * 100

  <div class="under-cone" role="group" aria-label="Under the cone">
    <strong style.left="{percent.x}%" style.top="{percent.y}%">"cup {number}"</strong>
  </div>
}
