// Finds the notch that a seed settles in.
//
// That's nearly always the lowest point where there's room. But points are whole numbers, so the
// very top of a disc can beat a notch beside it that's really a fraction of a unit lower.
import ./actual { are_touching }
import ./contacts { touches }
import ./disc { Disc, Point, Radius, center, distance_squared, fits }
import ./room { has_no_room, is_nearest_room, nearest_room }

// The seed is as low as it can be. Or else it would touch only one disc there, and is in the lower
// of the notches on its two sides, which is at most three units higher.
pub spec fn is_settled(at: Point, discs: [Disc], radius: Radius) -> Bool {
  is_nearest_room(at, discs, radius, center) or any perch: Point {
    highest = distance_squared(center, perch).isqrt() + 3
    is_nearest_room(perch, discs, radius, center)
      and not touches_two(perch, discs, radius)
      and fits(discs, at, radius)
      and touches_two(at, discs, radius)
      and distance_squared(center, at) <= highest * highest
      and is_the_lower_side(at, perch, discs, radius)
  }
}

// The seed has rolled to one side of its perch, and rolling to the other finds no lower notch.
spec fn is_the_lower_side(at: Point, perch: Point, discs: [Disc], radius: Radius) -> Bool {
  any side in [-1, 1] {
    is_nearest_room(at, discs, radius, below_and_aside(perch, radius, side)) and any other: Point {
      is_nearest_room(other, discs, radius, below_and_aside(perch, radius, -side))
        and if touches_two(other, discs, radius) {
          distance_squared(center, at) <= distance_squared(center, other)
        }
    }
  }
}

spec fn touches_two(at: Point, discs: [Disc], radius: Radius) -> Bool {
  discs.count(disc => are_touching(disc, Disc { at, radius })) >= 2
}

pub fn settle(discs: [Disc], radius: Radius) -> Point? {
  claim match result {
    some(at) => is_settled(at, discs, radius)
    none => has_no_room(discs, radius)
  }

  claim terminates

  lowest = try nearest_room(discs, radius, center)
  if is_notch(lowest, discs, radius) { return lowest }

  highest = distance_squared(center, lowest).isqrt() + 3
  notches = [-1, 1]
    .filter_map(side => nearest_room(discs, radius, below_and_aside(lowest, radius, side)))
    .filter(at => is_notch(at, discs, radius) and distance_squared(center, at) <= highest * highest)

  // The first seed has no notch to roll into.
  notches.min_by(at => distance_squared(center, at)) else lowest
}

fn is_notch(at: Point, discs: [Disc], radius: Radius) -> Bool {
  claim result == touches_two(at, discs, radius)

  discs.count(disc => touches(disc, Disc { at, radius })) >= 2
}

// A seed that's drawn toward this point rolls off its perch, to one side or the other.
fn below_and_aside(perch: Point, radius: Radius, side: Int) -> Point {
  height = distance_squared(center, perch).isqrt() + 1
  (x, y) = (perch.x * radius / height, perch.y * radius / height)
  Point { x: perch.x - x - side * y / 4, y: perch.y - y + side * x / 4 }
}
