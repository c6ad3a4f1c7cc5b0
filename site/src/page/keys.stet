// What the keys do while the picture has the focus.
import shading { vec2 }
import ./session
import ./steering

pub fn press(event: KeyEvent) {
  // These are the browser's shortcuts, such as Back.
  if event.alt or event.ctrl or event.meta { return }
  match event.key {
    " " => if not event.repeat { steering.hold(:space) }
    "ArrowLeft" => steering.nudge(vec2(-3, 0))
    "ArrowRight" => steering.nudge(vec2(3, 0))
    "ArrowUp" => steering.nudge(vec2(0, -3))
    "ArrowDown" => steering.nudge(vec2(0, 3))
    "c" | "C" => if not event.repeat { session.ask(:swap_cup) }
    "b" | "B" => if not event.repeat { session.ask(:bring_back) }
    else => return
  }

  event.prevent_default()
}

pub fn release(event: KeyEvent) {
  if event.key == " " { steering.let_go(:space) }
}
