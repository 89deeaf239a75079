import ./disc { center }
import ./helpers/heads { disc_at }

test "a goal that's free is the answer" {
  goal = Point { x: 70, y: -3 }
  expect nearest_room([], 10, goal) == goal
  expect nearest_room([disc_at(0, 0, radius: 60)], 10, goal) == goal
}

test "a disc settles in the nearer of the two notches between a pair" {
  // The three middles make two triangles whose sides are 300, 400 and 500.
  pair = [disc_at(-300, 10, radius: 300), disc_at(300, 10, radius: 300)]
  expect nearest_room(pair, 200, center) == Point { x: 0, y: -390 }
}

test "a hole takes a disc that fits it exactly, and not one that's a hair larger" {
  ring = [
    disc_at(-300, -400, radius: 400),
    disc_at(300, -400, radius: 400),
    disc_at(-300, 400, radius: 400),
    disc_at(300, 400, radius: 400),
  ]
  expect nearest_room(ring, 100, Point { x: 5, y: 0 }) == center
  expect nearest_room(ring, 101, Point { x: 5, y: 0 }) == Point { x: 602, y: 0 }
}

test "a full plot has no room" {
  spacing = 2 * disc.largest_radius
  discs = List.filled_by(
    121,
    k => disc_at((k % 11 - 5) * spacing, (k / 11 - 5) * spacing, radius: disc.largest_radius),
  )
  expect nearest_room(discs, disc.largest_radius, center) is none
}
