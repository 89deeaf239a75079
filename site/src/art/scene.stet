// Draws the picture, from back to front.
import browser
import gpu
import graphics { Frame, RenderPass }
import shading { Quad, Vec2, black }
import ./backdrop
import ./beads { Bead }
import ./hoops { Hoop }
import ./ink { Glow, Stroke }
import ./pebbles { Pebble }
import ./petals
import ../focus { Focus }
import ../framing { Framing }
import ../lens { Lens }
import ../world { World }

pub fn draw(canvas: HTMLCanvasElement, world: World, lens: Lens, focus: Focus, framing: Framing) {
  stones = pebbles.among(world.garden.head.discs, framing)
  seeds = beads.seeds(world, lens, framing)
  glows = ink.glows(world, lens, framing)
  strokes = ink.strokes(world, lens, focus, framing)
  rings = hoops.all(world, lens, focus, framing)

  frame = Frame.new(canvas)
  camera = framing.camera()
  pixel_size = camera.size.y / F32(frame.height)
  frame.render_to_screen(black, (edit pass) => {
    pass.camera = camera
    draw_flower(edit pass, world, pixel_size)
    draw_discs(edit pass, stones, seeds, pixel_size)
    draw_marks(edit pass, glows, strokes, rings, pixel_size)
  })
}

fn draw_flower(edit pass: RenderPass, world: World, pixel_size: F32) {
  head = world.garden.head
  (time, bloom) = (F32(world.time), F32(head.seeds_placed()) / F32(head.starting_count))
  pass.fill(pixel => backdrop.field(pixel.position_2d(), time))
  pass.draw_quads(
    gpu.Buffer.of(petals.blades(time, bloom)),
    :alpha,
    blade => blade.quad(),
    (pixel, blade) => blade.color_at(pixel.position_2d(), pixel_size),
  )
  pass.draw_quads(
    gpu.Buffer.of([Quad.square(Vec2.zero(), backdrop.face_radius + 0.15)]),
    :alpha,
    quad => quad,
    (pixel, _) => backdrop.face(pixel.position_2d(), pixel_size),
  )
}

fn draw_discs(edit pass: RenderPass, stones: [Pebble], seeds: [Bead], pixel_size: F32) {
  pass.draw_quads(
    gpu.Buffer.of(stones),
    :alpha,
    pebble => pebble.quad(),
    (pixel, pebble) => pebble.color_at(pixel.position_2d(), pixel_size),
  )
  pass.draw_quads(
    gpu.Buffer.of(seeds),
    :alpha,
    seed => seed.quad(pixel_size),
    (pixel, seed) => seed.color_at(pixel.position_2d(), pixel_size),
  )
}

fn draw_marks(
  edit pass: RenderPass,
  glows: [Glow],
  strokes: [Stroke],
  rings: [Hoop],
  pixel_size: F32,
) {
  pass.draw_quads(
    gpu.Buffer.of(glows),
    :add,
    glow => Quad.square(glow.at, glow.radius),
    (pixel, glow) => glow.color_at(pixel.position_2d()),
  )
  pass.draw_quads(
    gpu.Buffer.of(strokes),
    :alpha,
    stroke => stroke.quad(pixel_size),
    (pixel, stroke) => stroke.color_at(pixel.position_2d(), pixel_size),
  )
  pass.draw_quads(
    gpu.Buffer.of(rings),
    :alpha,
    hoop => hoop.quad(),
    (pixel, hoop) => hoop.color_at(pixel.position_2d(), pixel_size),
  )
}
