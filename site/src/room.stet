// Finds the nearest place where there's room for one more disc.
//
// The search knows nothing of notches or angles. It cuts the plot into ever smaller patches, drops
// those that a disc blocks entirely, and always looks next at the one that's nearest to its goal.
// The first free point that it meets is in a notch only because there's nowhere lower to go.
import ./disc { Disc, Point, Radius, distance_squared, fits, plot_edge }

// A rectangle of points, edges included.
data Area { low: Point, high: Point } where low.x <= high.x and low.y <= high.y

const whole_plot = Area {
  low: Point { x: -plot_edge, y: -plot_edge },
  high: Point { x: plot_edge, y: plot_edge },
}

spec fn is_inside(point: Point, area: Area) -> Bool {
  area.low.x <= point.x <= area.high.x and area.low.y <= point.y <= area.high.y
}

fn Area.nearest_to(self, goal: Point) -> Point {
  claim is_inside(result, self)
  claim every point: Point {
    if is_inside(point, self) {
      distance_squared(goal, result) <= distance_squared(goal, point)
    }
  }

  Point { x: goal.x.clamp(@low.x, @high.x), y: goal.y.clamp(@low.y, @high.y) }
}

spec fn Area.farthest_from(self, goal: Point) -> Point {
  claim every point: Point {
    if is_inside(point, self) {
      distance_squared(goal, point) <= distance_squared(goal, result)
    }
  }

  Point {
    x: if goal.x - @low.x > @high.x - goal.x { @low.x } else { @high.x },
    y: if goal.y - @low.y > @high.y - goal.y { @low.y } else { @high.y },
  }
}

// Going to a far seed calls these two a hundred million times, so they build no points.
fn Area.is_partly_blocked_by(self, disc: Disc, radius: Radius) -> Bool {
  claim result == disc.blocks(@nearest_to(disc.at), radius)

  across = max(max(@low.x - disc.at.x, disc.at.x - @high.x), 0)
  down = max(max(@low.y - disc.at.y, disc.at.y - @high.y), 0)
  across * across + down * down < (disc.radius + radius) * (disc.radius + radius)
}

fn Area.is_wholly_blocked_by(self, disc: Disc, radius: Radius) -> Bool {
  claim result == disc.blocks(@farthest_from(disc.at), radius)

  across = max(disc.at.x - @low.x, @high.x - disc.at.x)
  down = max(disc.at.y - @low.y, @high.y - disc.at.y)
  across * across + down * down < (disc.radius + radius) * (disc.radius + radius)
}

spec fn points_in(area: Area) -> Int {
  claim result >= 1

  (area.high.x - area.low.x + 1) * (area.high.y - area.low.y + 1)
}

// Cuts the area across its longer side.
fn Area.halves(self) -> (Area, Area) {
  claim every point: Point {
    is_inside(point, self) == (is_inside(point, result.0) or is_inside(point, result.1))
  }

  claim if @low != @high { points_in(result.0) + points_in(result.1) == points_in(self) }

  (width, height) = (@high.x - @low.x, @high.y - @low.y)
  (first_high, second_low) = if width > height {
    x = @low.x + width / 2
    (Point { x, y: @high.y }, Point { x: x + 1, y: @low.y })
  } else {
    y = @low.y + height / 2
    (Point { x: @high.x, y }, Point { x: @low.x, y: min(y + 1, @high.y) })
  }

  (Area { low: @low, high: first_high }, Area { low: second_low, high: @high })
}

// An area that's still to be searched. `rank` is its squared distance from the goal, and `nearby`
// has only the discs that block some of it, so that small patches are quick to test.
data Patch { area: Area, rank: Int, nearby: List<Disc> }

fn is_nearer(a: Patch, b: Patch) -> Bool { a.rank < b.rank }

spec fn is_accurate(patch: Patch, discs: [Disc], radius: Radius, goal: Point) -> Bool {
  patch.rank == distance_squared(goal, patch.area.nearest_to(goal)) and every point: Point {
    if is_inside(point, patch.area) {
      fits(patch.nearby, point, radius) == fits(discs, point, radius)
    }
  }
}

// A single point is either blocked, and so dropped, or free. So the search never tries to cut one.
spec fn is_free_or_divisible(patch: Patch) -> Bool {
  patch.area.low != patch.area.high or patch.nearby.size == 0
}

// Returns none if a single disc blocks the whole area.
fn survey(area: Area, discs: [Disc], radius: Radius, goal: Point) -> Patch? {
  claim match result {
    some(patch) => patch.area == area and is_accurate(patch, discs, radius, goal)
    none => every point: Point {
      if is_inside(point, area) { not fits(discs, point, radius) }
    }
  }

  claim if result is some(patch) { is_free_or_divisible(patch) }

  var nearby = List<Disc>()
  for index, disc in discs {
    invariant nearby == discs[..index].filter(seen => seen.blocks(area.nearest_to(seen.at), radius))

    if not area.is_partly_blocked_by(disc, radius) { continue }
    if area.is_wholly_blocked_by(disc, radius) { return none }
    nearby.push(disc)
  }

  Patch { area, rank: distance_squared(goal, area.nearest_to(goal)), nearby }
}

spec fn is_in_any(point: Point, patches: [Patch]) -> Bool {
  any patch in patches { is_inside(point, patch.area) }
}

// The most patches that can come of this one, counting itself.
spec fn work_in(patch: Patch) -> Int { 2 * points_in(patch.area) - 1 }

fn add(edit patches: Heap<Patch>, take found: Patch?) {
  claim patches.items().sum(work_in)
    == (old patches).items().sum(work_in) + if found is some(patch) { work_in(patch) } else { 0 }
  claim every point: Point {
    if is_in_any(point, old patches.items())
        or (found is some(patch) and is_inside(point, patch.area)) {
      is_in_any(point, patches.items())
    }
  }

  if take found is some(patch) { patches.push(patch, is_nearer) }
}

// A disc of this radius fits at this place, and fits nowhere that's nearer to the goal.
pub spec fn is_nearest_room(at: Point, discs: [Disc], radius: Radius, goal: Point) -> Bool {
  fits(discs, at, radius) and every other: Point {
    if fits(discs, other, radius) { distance_squared(goal, at) <= distance_squared(goal, other) }
  }
}

pub spec fn has_no_room(discs: [Disc], radius: Radius) -> Bool {
  every point: Point { not fits(discs, point, radius) }
}

pub fn nearest_room(discs: [Disc], radius: Radius, goal: Point) -> Point? {
  claim match result {
    some(at) => is_nearest_room(at, discs, radius, goal)
    none => has_no_room(discs, radius)
  }

  claim terminates

  var patches = Heap<Patch>()
  add(edit patches, survey(whole_plot, discs, radius, goal))
  loop {
    decreases patches.items().sum(work_in)
    invariant is_heap(patches.items(), is_nearer)
    invariant every patch in patches.items() { is_accurate(patch, discs, radius, goal) }

    // This is why each cut leaves less work.
    invariant every patch in patches.items() { is_free_or_divisible(patch) }
    invariant every point: Point {
      if fits(discs, point, radius) { is_in_any(point, patches.items()) }
    }

    spec work = patches.items().sum(work_in)
    patch = try patches.pop(is_nearer)
    prove patches.items().sum(work_in) == work - work_in(patch)
    at = patch.area.nearest_to(goal)
    if fits(patch.nearby, at, radius) { return at }

    (first, second) = patch.area.halves()
    add(edit patches, survey(first, patch.nearby, radius, goal))
    add(edit patches, survey(second, patch.nearby, radius, goal))
  }
}
