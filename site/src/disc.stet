// Seeds and pebbles are discs. Their places and sizes are whole numbers, so whether two of them
// overlap has an exact answer.

// Within this limit every squared distance is below 2^53, where a browser's arithmetic is quick.
pub const plot_edge = 30_000_000
pub const largest_radius = 3_000_000

pub type Coordinate = Int where -plot_edge <= it <= plot_edge
pub type Radius = Int where 0 <= it <= largest_radius

// As on the screen, y runs down.
pub data Point { x: Coordinate, y: Coordinate }

pub const center = Point { x: 0, y: 0 }

// The tip is the point that the head grows from.
pub type Kind = tip | seed | pebble
pub data Disc { at: Point, radius: Radius, kind: Kind = :seed }

pub fn distance_squared(a: Point, b: Point) -> Int {
  (a.x - b.x) * (a.x - b.x) + (a.y - b.y) * (a.y - b.y)
}

pub fn distance(a: Point, b: Point) -> F64 { F64(distance_squared(a, b)).sqrt() }

// Whether a new disc at this place would overlap this one. Touching isn't overlapping.
pub fn Disc.blocks(self, at: Point, radius: Radius) -> Bool {
  distance_squared(@at, at) < (@radius + radius) * (@radius + radius)
}

pub fn fits(discs: [Disc], at: Point, radius: Radius) -> Bool {
  discs.all(disc => not disc.blocks(at, radius))
}

// How far the disc's middle is from the center of the head.
pub fn Disc.height(self) -> F64 {
  claim identical(result, F64(@at.x * @at.x + @at.y * @at.y).sqrt())

  distance(@at, center)
}

// The disc's direction from the center, in radians.
pub fn Disc.bearing(self) -> F64 { F64(@at.y).atan2(F64(@at.x)) }
