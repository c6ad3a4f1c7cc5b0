// Where the labels that lie over the picture go, as percentages of its width and height.
import shading { Vec2 }
import ./session

// How far apart two places in the world are on the picture.
pub fn percent_between(from: Vec2, to: Vec2) -> Vec2 { (to - from) / session.shown.size * 100 }

// Where a place in the world is, from the picture's top left corner.
pub fn percent_at(place: Vec2) -> Vec2 { percent_between(session.shown.top_left, place) }

// An item of a list that lies over the picture, pinned to a place in the world.
pub view Pinned(at: Vec2, children: view()) {
  percent = percent_at(at)

  <li style.left="{percent.x}%" style.top="{percent.y}%">children()</li>
}
