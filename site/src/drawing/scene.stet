// Draws the whole picture, from back to front.
import browser
import graphics { Frame }
import shading { Camera2d, black }
import ./dripper
import ./kitchen

pub fn draw(canvas: HTMLCanvasElement, camera: Camera2d, time: F32) {
  frame = Frame.new(canvas)
  blur = camera.size.y / F32(frame.height)
  frame.render_to_screen(black, (edit pass) => {
    pass.camera = camera
    pass.fill(pixel => kitchen.color_at(pixel.position_2d(), time, blur))
    dripper.draw(edit pass, blur)
  })
}
