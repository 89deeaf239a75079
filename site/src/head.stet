// The flower head, and the packet that its seeds come from. No other module can change either.
import ./disc { Disc, Point, Radius, center, distance_squared, fits }
import ./notch { is_settled, settle }
import ./room { has_no_room, is_nearest_room, nearest_room }

// `discs` are in the order that they were laid. The first is the tip, which has no size. It keeps
// the first seed off the very center, where every place around it would be equally low.
pub type Head {
  pub readonly discs: List<Disc>,
  pub readonly starting_count: Size,
  pub readonly seeds_left: Size,
}
  claim every later in 0..@discs.size {
    every earlier in 0..later { are_apart(@discs[earlier], @discs[later]) }
  }
  claim @discs.count(disc => disc.kind == :seed) + @seeds_left == @starting_count
  claim @discs.size >= 1 and @discs[0].kind == :tip
  claim every index in 1..@discs.size { @discs[index].kind != :tip }

spec fn are_apart(a: Disc, b: Disc) -> Bool {
  (across, down, reach) = (a.at.x - b.at.x, a.at.y - b.at.y, a.radius + b.radius)
  across * across + down * down >= reach * reach
}

// The search and its claims share `fits` and `distance_squared`. If `fits` were too strict, a seed
// could pass over a notch that had room, and both would agree. So this pins down what they mean.
pub proof fn only_an_overlap_rules_a_place_out(discs: [Disc], seed: Disc) {
  claim fits(discs, seed.at, seed.radius) == every disc in discs { are_apart(disc, seed) }
  claim distance_squared(center, seed.at) == seed.at.x * seed.at.x + seed.at.y * seed.at.y
}

// One seed was added, in the innermost notch, and the rest stayed where they were.
pub spec fn is_sown(before: [Disc], after: [Disc], radius: Radius) -> Bool {
  newest = after.last() else return false
  after == before + [Disc { at: newest.at, radius, kind: :seed }]
    and is_settled(newest.at, before, radius)
}

// One pebble was added, as near to the goal as it could be, and the rest stayed where they were.
pub spec fn is_wedged(before: [Disc], after: [Disc], radius: Radius, goal: Point) -> Bool {
  newest = after.last() else return false
  after == before + [Disc { at: newest.at, radius, kind: :pebble }]
    and is_nearest_room(newest.at, before, radius, goal)
}

pub fn Head.new(count: Size) -> Head {
  claim result.starting_count == count and result.seeds_left == count
  claim result.discs == [Disc { at: center, radius: 0, kind: :tip }]

  tip = Disc { at: center, radius: 0, kind: :tip }
  Head { discs: [tip], starting_count: count, seeds_left: count }
}

pub fn Head.seeds_placed(self) -> Int {
  claim result == @discs.count(disc => disc.kind == :seed)

  @starting_count - @seeds_left
}

// How many discs there were just after this many seeds had been sown, before any pebble that
// followed.
pub fn Head.size_after(self, seeds: Size) -> Size {
  require seeds <= @seeds_placed()
  claim 1 <= result <= @discs.size and @discs[..result].count(disc => disc.kind == :seed) == seeds
  claim @discs[result - 1].kind != :pebble

  var size: Size = 1, found = 0
  while found < seeds {
    if @discs[size].kind == :seed { found += 1 }
    size += 1
  }

  size
}

// Moves a seed from the packet to the innermost place where it fits.
pub fn Head.sow(edit self, radius: Radius) -> Bool {
  claim result == (old @seeds_left > 0 and not has_no_room(old @discs, radius))
  claim if result { is_sown(old @discs, @discs, radius) }
  claim if not result { identical(self, old self) }
  claim @starting_count == old @starting_count

  if @seeds_left == 0 { return false }
  at = settle(@discs, radius) else return false
  @discs.push(Disc { at, radius, kind: :seed })
  @seeds_left -= 1
  true
}

// Puts a pebble as near to the goal as it fits.
pub fn Head.wedge(edit self, radius: Radius, goal: Point) -> Bool {
  claim result == not has_no_room(old @discs, radius)
  claim if result { is_wedged(old @discs, @discs, radius, goal) }
  claim if not result { identical(self, old self) }
  claim @starting_count == old @starting_count

  at = nearest_room(@discs, radius, goal) else return false
  @discs.push(Disc { at, radius, kind: :pebble })
  true
}

// Removes the seed or pebble that was laid last. A seed goes back in the packet.
pub fn Head.take_back(edit self) {
  claim @discs == (old @discs)[..max(old @discs.size - 1, 1)]
  claim @starting_count == old @starting_count

  if @discs.size == 1 { return }
  if @discs.pop()?.kind == :seed { @seeds_left += 1 }
}
