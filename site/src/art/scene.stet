// Draws the picture, from back to front.
import browser
import gpu
import graphics { Frame, RenderPass }
import shading { Quad, Vec2, black }
import ./backdrop
import ./beads
import ./petals
import ../framing { Framing }
import ../world { World }

pub fn draw(canvas: HTMLCanvasElement, world: World, framing: Framing) {
  frame = Frame.new(canvas)
  camera = framing.camera()
  pixel_size = camera.size.y / F32(frame.height)
  frame.render_to_screen(black, (edit pass) => {
    pass.camera = camera
    draw_flower(edit pass, world, pixel_size)
    draw_seeds(edit pass, world, framing, pixel_size)
  })
}

fn draw_flower(edit pass: RenderPass, world: World, pixel_size: F32) {
  head = world.garden.head
  (time, bloom) = (F32(world.time), F32(head.seeds_placed()) / F32(head.starting_count))
  pass.fill(pixel => backdrop.field(pixel.position_2d(), time))
  pass.draw_quads(
    gpu.Buffer.of(petals.blades(time, bloom)),
    :alpha,
    blade => blade.quad(),
    (pixel, blade) => blade.color_at(pixel.position_2d(), pixel_size),
  )
  pass.draw_quads(
    gpu.Buffer.of([Quad.square(Vec2.zero(), backdrop.face_radius + 0.15)]),
    :alpha,
    quad => quad,
    (pixel, _) => backdrop.face(pixel.position_2d(), pixel_size),
  )
}

fn draw_seeds(edit pass: RenderPass, world: World, framing: Framing, pixel_size: F32) {
  pass.draw_quads(
    gpu.Buffer.of(beads.seeds(world, framing)),
    :alpha,
    seed => seed.quad(pixel_size),
    (pixel, seed) => seed.seed_color(pixel.position_2d(), pixel_size),
  )
}
