// Finds the seeds that a seed rests on. Each such contact is one step of a spiral.
import ./actual { are_touching, comes_first, has_no_repeats, is_actual, lean, rests_on, supports }
import ./disc { Disc, Radius, center, distance_squared }

// The way that a spiral turns on the screen, as it's followed outward.
pub type Hand = clockwise | counterclockwise

// `inner` and `outer` are positions in the head's list of discs.
pub data Contact { inner: Size, outer: Size, hand: Hand }

// The seed that made the contact, by being laid against the other.
pub fn Contact.newer(self) -> Size { max(@inner, @outer) }

// Places are whole numbers, so discs that touch can still be a hair apart. On a side that's nearly
// level, the lowest whole point can be some way along the curve, hence the square root.
pub fn allowance(radius: Radius) -> Int { radius.isqrt() / 2 + 2 }

pub fn touches(disc: Disc, newer: Disc) -> Bool {
  claim result == are_touching(disc, newer)

  reach = disc.radius + newer.radius + allowance(newer.radius)
  distance_squared(disc.at, newer.at) <= reach * reach
}

// The contacts of a seed with the two sides of its notch. A pebble can be one of those sides, but
// is no part of a spiral.
pub fn contacts_under(discs: [Disc], index: Size) -> List<Contact> {
  require index < discs.size
  claim every contact in result { contact.newer() == index and is_actual(contact, discs) }
  claim every contact: Contact {
    if contact.newer() == index and is_actual(contact, discs) { result.has(contact) }
  }

  claim has_no_repeats(result)

  if discs[index].kind != :seed { return [] }
  sides_of_notch(discs[..index], discs[index])
    .filter(side => discs[side].kind == :seed)
    .map(side => contact_between(discs, side, index))
}

// If a seed happens to touch three discs or more, the sides are the outermost two.
pub fn sides_of_notch(earlier: [Disc], seed: Disc) -> List<Size> {
  claim every side in result { rests_on(seed, earlier, side) }
  claim every side in 0..earlier.size {
    if rests_on(seed, earlier, side) { result.has(side) }
  }

  claim result.size < 2 or (result.size == 2 and result[0] != result[1])

  var touching = List<Size>()
  for index, disc in earlier {
    invariant every b in 0..touching.size {
      every a in 0..b { touching[a] < touching[b] }
    }

    if disc.kind != :tip and touches(disc, seed) { touching.push(index) }
  }

  touching.sort_by(index => leaning(seed, earlier[index]))
  prove every side in touching { side < earlier.size and supports(earlier[side], seed) }
  prove every side, disc in earlier {
    if supports(disc, seed) { touching.has(side) }
  }

  prove every b in 0..touching.size {
    every a in 0..b { touching[a] != touching[b] }
  }

  prove every b in 0..touching.size {
    every a in 0..=b { comes_first(seed, earlier, touching[a], touching[b]) }
  }

  if touching.size > 2 { [touching[0], touching[touching.size - 1]] } else { touching }
}

fn leaning(seed: Disc, side: Disc) -> Int {
  claim result == lean(seed, side)

  sideways(seed, side) / (seed.radius + side.radius + 1)
}

fn contact_between(discs: [Disc], a: Size, b: Size) -> Contact {
  is_a_lower = distance_squared(discs[a].at, center) <= distance_squared(discs[b].at, center)
  (inner, outer) = if is_a_lower { (a, b) } else { (b, a) }
  is_clockwise = sideways(discs[inner], discs[outer]) > 0
  Contact { inner, outer, hand: if is_clockwise { :clockwise } else { :counterclockwise } }
}

// This is positive if `to` lies clockwise of the line from the center through `from`, and grows
// with its distance from that line.
fn sideways(from: Disc, to: Disc) -> Int { from.at.x * to.at.y - from.at.y * to.at.x }
