// Draws the picture, from back to front.
import browser
import gpu
import graphics { Frame, RenderPass }
import shading { Quad, Vec2, black }
import ./backdrop
import ./beads
import ./hoops
import ./ink
import ./pebbles
import ./petals
import ../disc { Disc }
import ../focus { Focus }
import ../framing { Framing }
import ../lens { Lens }
import ../world { World }

pub fn draw(canvas: HTMLCanvasElement, world: World, lens: Lens, focus: Focus, framing: Framing) {
  frame = Frame.new(canvas)
  camera = framing.camera()
  pixel_size = camera.size.y / F32(frame.height)
  frame.render_to_screen(black, (edit pass) => {
    pass.camera = camera
    draw_flower(edit pass, world, pixel_size)
    draw_pebbles(edit pass, world, framing, pixel_size)
    draw_seeds(edit pass, world, lens, framing, pixel_size)
    draw_ink(edit pass, world, lens, framing, pixel_size)
    draw_hoops(edit pass, world, focus, framing, pixel_size)
  })
}

fn draw_flower(edit pass: RenderPass, world: World, pixel_size: F32) {
  head = world.garden.head
  (time, bloom) = (F32(world.time), F32(head.seeds_placed()) / F32(head.starting_count))
  pass.fill(pixel => backdrop.field(pixel.position_2d(), time))
  pass.draw_quads(
    gpu.Buffer.of(petals.blades(time, bloom)),
    :alpha,
    blade => blade.quad(),
    (pixel, blade) => blade.color_at(pixel.position_2d(), pixel_size),
  )
  pass.draw_quads(
    gpu.Buffer.of([Quad.square(Vec2.zero(), backdrop.face_radius + 0.15)]),
    :alpha,
    quad => quad,
    (pixel, _) => backdrop.face(pixel.position_2d(), pixel_size),
  )
}

fn draw_pebbles(edit pass: RenderPass, world: World, framing: Framing, pixel_size: F32) {
  pass.draw_quads(
    gpu.Buffer.of(pebbles.among(world.garden.head.discs, framing)),
    :alpha,
    pebble => pebble.quad(),
    (pixel, pebble) => pebble.color_at(pixel.position_2d(), pixel_size),
  )
}

fn draw_seeds(edit pass: RenderPass, world: World, lens: Lens, framing: Framing, pixel_size: F32) {
  pass.draw_quads(
    gpu.Buffer.of(beads.seeds(world, lens, framing)),
    :alpha,
    seed => seed.quad(pixel_size),
    (pixel, seed) => seed.seed_color(pixel.position_2d(), pixel_size),
  )
}

fn draw_ink(edit pass: RenderPass, world: World, lens: Lens, framing: Framing, pixel_size: F32) {
  pass.draw_quads(
    gpu.Buffer.of(ink.glows(world, lens, framing)),
    :add,
    glow => Quad.square(glow.at, glow.radius),
    (pixel, glow) => glow.color_at(pixel.position_2d()),
  )
  pass.draw_quads(
    gpu.Buffer.of(ink.strokes(world, lens, framing)),
    :alpha,
    stroke => stroke.quad(pixel_size),
    (pixel, stroke) => stroke.color_at(pixel.position_2d(), pixel_size),
  )
}

fn draw_hoops(
  edit pass: RenderPass,
  world: World,
  focus: Focus,
  framing: Framing,
  pixel_size: F32,
) {
  var circles = List<Disc>()
  if world.next_seed is some(seed) { circles.push(seed) }
  if focus is :offer(pebble) { circles.push(pebble) }
  pass.draw_quads(
    gpu.Buffer.of(circles.map(circle => hoops.around(circle, framing))),
    :alpha,
    hoop => hoop.quad(),
    (pixel, hoop) => hoop.color_at(pixel.position_2d(), pixel_size),
  )
}
