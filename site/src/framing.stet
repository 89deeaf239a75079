// There are three kinds of place. The plot has the rules' whole numbers. In the picture, the
// flower's face has a radius of 1.0. The stage is measured in CSS pixels from its top left corner.
import shading { Camera2d, Vec2, vec2 }
import ./disc { Point, plot_edge }

// How much of the picture lies between the center and the stage's nearest edge.
const half_view = 1.4

// `span` is the length in the plot that's 1.0 in the picture.
pub data Framing { width: F64, height: F64, span: F64 }

pub fn Framing.pixels_per_unit(self) -> F64 { max(min(@width, @height), 1.0) / 2.0 / half_view }

pub fn Framing.camera(self) -> Camera2d {
  size = vec2(F32(@width), F32(@height)) / F32(@pixels_per_unit())
  Camera2d { top_left: size * -0.5, size }
}

pub fn Framing.length(self, in_plot: F64) -> F32 { F32(in_plot / @span) }

pub fn Framing.place(self, point: Point) -> Vec2 {
  vec2(@length(F64(point.x)), @length(F64(point.y)))
}

// Takes a place in the plot to the stage.
pub fn Framing.on_stage(self, x: F64, y: F64) -> (F64, F64) {
  scale = @pixels_per_unit() / @span
  (@width / 2.0 + x * scale, @height / 2.0 + y * scale)
}

pub fn Framing.point_under(self, x: F64, y: F64) -> Point {
  scale = @span / @pixels_per_unit()
  Point {
    x: ((x - @width / 2.0) * scale).to_int_clamped(-plot_edge, plot_edge),
    y: ((y - @height / 2.0) * scale).to_int_clamped(-plot_edge, plot_edge),
  }
}
