// The page: the picture, with panels on either side of it.
import browser
import ./page/controls { Controls }
import ./page/hints { Heading }
import ./page/keys
import ./page/marks { Marks }
import ./page/session
import ./page/steering
import ./page/tags { Tags }
import ./page/tasting { Judgment, Tasting }
import ./page/weighing { Weighing }

view Page() {
  <main class="dark">
    <Picture/>
    if session.is_drawn { <Marks/> }
    <Tags/>
    <div id="stage">
      if session.has_gpu == false { <p class="alert warning">"This page needs WebGPU."</p> }
      if session.has_gpu == true {
        <p id="keys">"Arrow keys steer. Hold Space to pour. C swaps cups. B brings one back."</p>
      }
    </div>
    <Heading/>
    // A click or a tap here leaves the keys with the picture, or Space would press that button
    // again. The picture stops pouring when it loses the focus, so it mustn't even for a moment.
    <div class="brewing" on.mousedown={event.prevent_default()} on.pointerup={focus_picture()}>
      <Weighing/>
      <Controls/>
    </div>
    <Judgment/>
    <Tasting/>
  </main>
}

// On a phone the picture may be off the screen, and the page mustn't jump to it.
fn focus_picture() {
  picture = document.query_selector("canvas") else panic("the picture is always there")
  picture.focus(prevent_scroll: true)
}

view Picture() {
  <canvas
    role="application"
    aria-label="A kettle over a cutaway cone of coffee grounds. Steer it with the arrow keys, hold Space to pour, press C to swap the cup, and press B to bring one back."
    tabindex="0"
    autofocus
    on.mount={await session.play(element)}
    on.pointerdown={steering.press_pointer(event, session.shown)}
    on.pointermove={steering.point(event, session.shown)}
    on.pointerup={steering.let_go(:pointer(event.id))}
    on.pointercancel={steering.let_go(:pointer(event.id))}
    on.keydown={keys.press(event)}
    on.keyup={keys.release(event)}
    on.blur={steering.let_go_of_all()}
  ></canvas>
}
