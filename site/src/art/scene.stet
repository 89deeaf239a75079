// Draws the picture, from back to front.
import browser
import gpu
import graphics { Frame }
import shading { black }
import ./beads
import ../framing { Framing }
import ../world { World }

pub fn draw(canvas: HTMLCanvasElement, world: World, framing: Framing) {
  frame = Frame.new(canvas)
  camera = framing.camera()
  pixel_size = camera.size.y / F32(frame.height)
  frame.render_to_screen(black, (edit pass) => {
    pass.camera = camera
    pass.draw_quads(
      gpu.Buffer.of(beads.seeds(world, framing)),
      :alpha,
      seed => seed.quad(pixel_size),
      (pixel, seed) => seed.seed_color(pixel.position_2d(), pixel_size),
    )
  })
}
