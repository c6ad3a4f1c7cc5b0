// Draws the whole picture, from back to front.
import browser
import gpu
import graphics { Frame, RenderPass }
import shading { Camera2d, black, saturate, vec2 }
import ./dripper
import ./drips
import ./field { Field }
import ./gooseneck
import ./grains { Grain }
import ./kitchen
import ./liquid
import ./motes { Mote }
import ./mug { Mug }
import ./silt
import ./spray { Spray }
import ./water_map
import ../physics/brew { Brew }
import ../shelf { Shelf }
import ../world { World }

// What the picture keeps between frames. None of it is part of the brew, so it can be made again.
pub type Scene {
  bed_number: Size,
  grains: gpu.Buffer<Grain>,
  motes: gpu.Buffer<Mote>,
  spray: Spray = Spray(),
}

pub fn Scene.new(world: World) -> Scene {
  Scene {
    bed_number: world.beds_laid,
    grains: grains.scatter(world.brew.grind),
    motes: motes.scatter(),
  }
}

// `steps` is how many the world has taken since the last frame.
pub fn Scene.draw(
  edit self,
  canvas: HTMLCanvasElement,
  camera: Camera2d,
  world: World,
  steps: Int,
) {
  if @bed_number != world.beds_laid { self = Scene(world) }
  field = Field(world.brew)
  grains.update(edit @grains, field, world.fades)
  motes.update(edit @motes, field, F32(steps), 1 - world.fades.map)
  @spray.advance(world.brew, steps)

  frame = Frame.new(canvas)
  (time, blur) = (world.time(), camera.size.y / F32(frame.height))
  frame.render_to_screen(black, (edit pass) => {
    pass.camera = camera
    pass.fill(pixel => kitchen.color_at(pixel.position_2d(), time, blur))
    draw_cup(edit pass, world.brew, time, blur)
    draw_shelf(edit pass, world.shelf, time, blur)
    dripper.draw(edit pass, blur)
    gooseneck.draw(edit pass, world.brew, blur)
    liquid.draw(edit pass, field, world.fades, time, blur)
    grains.draw(edit pass, @grains, blur)
    motes.draw(edit pass, @motes, blur)
    if world.fades.map > 0 {
      water_map.draw_rivers(edit pass, world.brew, world.fades.map, time, blur)
    }

    silt.draw(edit pass, field, blur)
    @spray.draw(edit pass, time, blur)
  })
}

fn draw_shelf(edit pass: RenderPass, earlier: Shelf, time: F32, blur: F32) {
  for place, kept in earlier.cups {
    small = Mug { foot: vec2(shelf.places[place], kitchen.counter_y), scale: mug.kept_scale }
    small.draw(edit pass, kept.cup, time, blur)
  }
}

fn draw_cup(edit pass: RenderPass, brew: Brew, time: F32, blur: F32) {
  falling = drips.falling(brew.ledger, brew.cups.under_cone)
  drips.draw(edit pass, falling, blur)
  Mug { ripple: saturate(F32(falling.size) / 8) }.draw(edit pass, brew.cups.under_cone, time, blur)
}
