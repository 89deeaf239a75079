// There are three kinds of place. The plot has the rules' whole numbers. In the picture, the
// flower's face has a radius of 1.0. The stage is measured in CSS pixels from its top left corner.
import shading { Camera2d, Vec2, vec2 }
import extra/gestures { Motion, Placement }
import ./disc { Point, plot_edge }

// Without any zoom, this much of the picture lies between the center and the stage's nearest edge.
const half_view = 1.4

// This is enough to see the first few seeds of a full head.
pub const most_zoom = 1024.0

// `span` is the length in the plot that's 1.0 in the picture. `zoom` magnifies the picture, and
// moves its center away from the middle of the stage.
pub data Framing { width: F64, height: F64, span: F64, zoom: Placement = Placement {} }

pub fn Framing.pixels_per_unit(self) -> F64 { @unzoomed_pixels_per_unit() * @zoom.scale }

fn Framing.unzoomed_pixels_per_unit(self) -> F64 {
  max(min(@width, @height), 1.0) / 2.0 / half_view
}

pub fn Framing.middle(self) -> (F64, F64) { (@width / 2.0, @height / 2.0) }

fn Framing.center_on_stage(self) -> (F64, F64) { (@width / 2.0 + @zoom.x, @height / 2.0 + @zoom.y) }

pub fn Framing.camera(self) -> Camera2d {
  (x, y) = @center_on_stage()
  scale = F32(@pixels_per_unit())
  Camera2d {
    top_left: vec2(F32(-x), F32(-y)) / scale,
    size: vec2(F32(@width), F32(@height)) / scale,
  }
}

// These two go from the plot to the picture.
pub fn Framing.length(self, in_plot: F64) -> F32 { F32(in_plot / @span) }

pub fn Framing.place(self, point: Point) -> Vec2 {
  vec2(@length(F64(point.x)), @length(F64(point.y)))
}

// Takes a place in the plot to the stage.
pub fn Framing.on_stage(self, x: F64, y: F64) -> (F64, F64) {
  (center, scale) = (@center_on_stage(), @pixels_per_unit() / @span)
  (center.0 + x * scale, center.1 + y * scale)
}

// Takes a place on the stage to the plot.
pub fn Framing.in_plot(self, x: F64, y: F64) -> (F64, F64) {
  (center, scale) = (@center_on_stage(), @span / @pixels_per_unit())
  ((x - center.0) * scale, (y - center.1) * scale)
}

pub fn Framing.point_under(self, x: F64, y: F64) -> Point { rounded(@in_plot(x, y)) }

pub fn rounded(place: (F64, F64)) -> Point {
  Point {
    x: place.0.round().to_int_clamped(-plot_edge, plot_edge),
    y: place.1.round().to_int_clamped(-plot_edge, plot_edge),
  }
}

// The flower can't be dragged out of sight, and comes back to the middle as the zoom is undone.
pub fn Framing.zoom_after(self, motion: Motion) -> Placement {
  var zoom = copy @zoom
  from_middle = Motion { ..motion, x: motion.x - @width / 2.0, y: motion.y - @height / 2.0 }
  zoom.follow(from_middle, min_scale: 1.0, max_scale: most_zoom)
  leash = (zoom.scale - 1.0) * @unzoomed_pixels_per_unit() * 1.1
  pull = min(leash / max(zoom.x.hypot(zoom.y), 1.0), 1.0)
  Placement { x: zoom.x * pull, y: zoom.y * pull, scale: zoom.scale }
}
