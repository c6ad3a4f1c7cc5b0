// The page: it finds a GPU, and draws the scene on each frame.
import browser
import gpu
import graphics
import ./drawing/camera
import ./drawing/scene { Scene }
import ./physics/brew
import ./steering
import ./world { World }

const step_seconds = 1.0 / F64(brew.steps_per_second)

var screen: HTMLCanvasElement? = none
var has_gpu: Bool? = none
var shown = camera.framing(1)

// A browser may take its GPU away, as after a long sleep, and then have none for a while.
task find_gpu {
  loop {
    @has_gpu = await gpu.start()
    if @has_gpu == true {
      await gpu.lost()
      @has_gpu = none
    }

    await sleep(2s)
  }
}

task play {
  run while @has_gpu == true and @screen is some(canvas)

  var world = World(), picture = Scene(world.brew.grind)
  var last_frame = await Window.next_frame(), unspent = step_seconds / 4.0
  loop {
    now = await Window.next_frame()

    // Steps are all the same length. A hidden tab gets no frames, so the gap is limited.
    unspent = min(unspent + (now - last_frame) / 1000.0, 6.25 * step_seconds)
    last_frame = now
    while unspent >= step_seconds {
      world.step(steering.hand)
      unspent -= step_seconds
    }

    graphics.resize_to_display(canvas)
    @shown = camera.framing(F32(canvas.width) / F32(max(canvas.height, 1)))
    picture.draw(canvas, @shown, world)
  }
}

view Page() {
  <main>
    <canvas
      role="img"
      aria-label="A kettle over a glass cone of coffee grounds, which is cut away to show the water inside."
      on.mount={@screen = element}
      on.pointerdown={
        steering.point(event, @shown)
        steering.set_pouring(event.button == 0)
      }
      on.pointermove={steering.point(event, @shown)}
      on.pointerup={steering.set_pouring(false)}
      on.pointercancel={steering.set_pouring(false)}
    ></canvas>
    if @has_gpu == false { <p>"This page needs WebGPU."</p> }
  </main>
}
