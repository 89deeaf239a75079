// Dashed circles, which show where something is about to go, or where the spirals are counted.
import shading { Quad, Rgba, Vec2, abs, round, sin, smoothstep, white }
import ./light { coverage, over_shadow }
import ../disc { Point, center }
import ../focus { Focus }
import ../framing { Framing }
import ../lens { Lens }
import ../world { World }

pub data Hoop { at: Vec2, radius: F32, thickness: F32 }

pub fn all(world: World, lens: Lens, focus: Focus, framing: Framing) -> List<Hoop> {
  var hoops = List<Hoop>()
  if world.next_disc is some(next) { hoops.push(around(next.at, F64(next.radius), framing)) }
  if focus is :offer(pebble) and not world.refuses_changes() {
    hoops.push(around(pebble.at, F64(pebble.radius), framing))
  }

  if focus is :probe(_, _) or lens != :flower {
    hoops.push(around(center, focus.ring_in(world.garden), framing))
  }

  hoops
}

fn around(middle: Point, radius: F64, framing: Framing) -> Hoop {
  Hoop {
    at: framing.place(middle),
    radius: framing.length(radius),
    thickness: F32(1.1 / framing.pixels_per_unit()),
  }
}

pub fn Hoop.quad(self) -> Quad { Quad.square(@at, @radius + @thickness * 4) }

pub fn Hoop.color_at(self, at: Vec2, pixel_size: F32) -> Rgba {
  offset = at - @at
  outside = abs(offset.length() - @radius) - @thickness
  dashes = max(round(@radius / @thickness * 0.5), 6)
  dash = smoothstep(-0.7, -0.3, sin(offset.y.atan2(offset.x + 1e-9) * dashes))
  over_shadow(
    white,
    coverage(outside, pixel_size) * dash,
    smoothstep(@thickness * 3, 0, outside) * 0.7,
  )
}
