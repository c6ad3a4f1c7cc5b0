// Runs the world: it steps it 60 times a second, draws it on each frame, and publishes its figures.
import browser
import gpu
import graphics
import page
import ./steering
import ../drawing/camera
import ../drawing/scene { Scene }
import ../physics/brew
import ../reading { Reading }
import ../world { Request, World }

const step_seconds = 1.0 / F64(brew.steps_per_second)

// Figures that changed on every frame would be hard to read.
const reading_milliseconds = 90.0

pub var has_gpu: Bool? = none
pub var is_drawn = false
pub var latest = Reading {}
pub var shown = camera.framing(1, 1)

// Losses are counted, since a hidden tab may lose a GPU and find another between two frames.
var gpus_lost = 0

// The panels are a little behind the world, so a request has to pass both. Here, a press does
// nothing if its button looks unavailable, even if it's about to light up. `World.obey` checks
// again, since the brew may have moved on, or an earlier press may have swapped the cup already.
pub fn ask(request: Request) {
  if @latest.offers(request) { steering.queue(request) }
}

// A browser may take its GPU away, as after a long sleep, and then have none for a while.
task find_gpu {
  loop {
    @has_gpu = await gpu.start()
    if @has_gpu == true {
      await gpu.lost()
      @has_gpu = none
      @is_drawn = false
      @gpus_lost += 1
    }

    await sleep(2s)
  }
}

// The world is all on the CPU, so the brew just waits while there's no GPU.
pub fn play(canvas: HTMLCanvasElement) {
  var world = World()
  loop {
    _ = await Window.next_frame()
    if @has_gpu == true { await play_on_this_gpu(edit world, canvas) }
  }
}

fn play_on_this_gpu(edit world: World, canvas: HTMLCanvasElement) {
  lost_before = @gpus_lost
  var picture = Scene(world)
  var last_frame = await Window.next_frame(), unspent = step_seconds / 4.0
  var last_reading = last_frame - reading_milliseconds
  loop {
    now = await Window.next_frame()
    if @gpus_lost > lost_before { return }
    steering.deliver_requests(edit world)

    // Steps are all the same length. A hidden tab gets no frames, so the gap is limited.
    unspent = min(unspent + (now - last_frame) / 1000.0, 6.25 * step_seconds)
    last_frame = now
    steps = (unspent / step_seconds).to_int_clamped()
    unspent -= F64(steps) * step_seconds
    for _ in 0..steps { world.step(steering.hand) }

    aim_camera(canvas)
    picture.draw(canvas, @shown, world, steps)
    @is_drawn = true
    if now - last_reading >= reading_milliseconds {
      (@latest, last_reading) = (Reading(world, is_held: steering.hand.is_pouring), now)
    }
  }
}

// The stage is the part of the canvas that the panels leave clear.
fn aim_camera(canvas: HTMLCanvasElement) {
  graphics.resize_to_display(canvas)
  stage = page.rect("#stage") else return
  aspect = F32(canvas.width) / F32(max(canvas.height, 1))
  @shown = camera.framing(aspect, F32(max(stage.width, 1.0) / max(stage.height, 1.0)))
}
