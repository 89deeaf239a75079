// Says what the actual contacts of a head are, for the claims to go by. It works from the discs'
// own places and radii, and of the code it calls only `Disc.height`, which has its own claim.
import ./contacts { Contact, Hand }
import ./disc { Disc, plot_edge }
import ./grazes { Graze }

spec fn are_within(a: Disc, b: Disc, gap: Int) -> Bool {
  (across, down, reach) = (a.at.x - b.at.x, a.at.y - b.at.y, a.radius + b.radius + gap)
  across * across + down * down <= reach * reach
}

pub spec fn are_touching(disc: Disc, newer: Disc) -> Bool {
  are_within(disc, newer, newer.radius.isqrt() / 2 + 2)
}

// A gap of two units never hides a contact, and one that could be seen never passes for one. No
// packet's seed has a radius under 150, and a full-grown sunflower's is over 260,000.
pub proof fn touching_allows_only_for_rounding(disc: Disc, newer: Disc) {
  claim if are_within(disc, newer, 2) { are_touching(disc, newer) }
  claim if are_touching(disc, newer) and newer.radius >= 150 {
    are_within(disc, newer, newer.radius * 6 / 100)
  }

  claim if are_touching(disc, newer) and newer.radius >= 260_000 {
    are_within(disc, newer, newer.radius / 1000)
  }
}

spec fn height_squared(disc: Disc) -> Int { disc.at.x * disc.at.x + disc.at.y * disc.at.y }

// How far the step from one disc to another goes the way that a clock's hand would move there,
// times the first one's height. With y running down, a hand that points to (x, y) moves to (-y, x).
spec fn clockwise_part(from: Disc, to: Disc) -> Int {
  (to.at.x - from.at.x) * -from.at.y + (to.at.y - from.at.y) * from.at.x
}

pub spec fn supports(disc: Disc, seed: Disc) -> Bool {
  disc.kind != :tip and are_touching(disc, seed)
}

// How far to one side of a seed its point of contact with a disc is.
pub spec fn lean(seed: Disc, disc: Disc) -> Int {
  clockwise_part(seed, disc) / (seed.radius + disc.radius + 1)
}

// Puts the discs that a seed touches in order, from one side of it to the other. Ties go by age.
pub spec fn comes_first(seed: Disc, earlier: [Disc], a: Int, b: Int) -> Bool {
  require 0 <= a < earlier.size, 0 <= b < earlier.size

  (first, second) = (lean(seed, earlier[a]), lean(seed, earlier[b]))
  first < second or (first == second and a <= b)
}

// A seed rests on the first and the last of the discs that it touches.
pub spec fn rests_on(seed: Disc, earlier: [Disc], side: Int) -> Bool {
  if not (0 <= side < earlier.size and supports(earlier[side], seed)) { return false }
  is_first = every other, disc in earlier {
    if supports(disc, seed) { comes_first(seed, earlier, side, other) }
  }

  is_last = every other, disc in earlier {
    if supports(disc, seed) { comes_first(seed, earlier, other, side) }
  }

  is_first or is_last
}

// A contact runs from the lower seed to the higher, or from the older if they're level.
spec fn runs_outward(contact: Contact, inner: Disc, outer: Disc) -> Bool {
  (low, high) = (height_squared(inner), height_squared(outer))
  (low < high or (low == high and contact.inner < contact.outer))
    and (contact.hand == :clockwise) == (clockwise_part(inner, outer) > 0)
}

pub spec fn is_actual(contact: Contact, discs: [Disc]) -> Bool {
  (older, newer) = (min(contact.inner, contact.outer), max(contact.inner, contact.outer))
  newer < discs.size
    and discs[older].kind == :seed
    and discs[newer].kind == :seed
    and rests_on(discs[newer], discs[..newer], older)
    and runs_outward(contact, discs[contact.inner], discs[contact.outer])
}

pub spec fn has_no_repeats(contacts: [Contact]) -> Bool {
  every later in 0..contacts.size {
    every earlier in 0..later { contacts[earlier] != contacts[later] }
  }
}

// However the sides are ordered, a seed in an ordinary notch loses neither of them.
pub proof fn a_seed_that_touches_only_two_rests_on_both(
  seed: Disc,
  earlier: [Disc],
  a: Size,
  b: Size,
) {
  require a < earlier.size, b < earlier.size
  require every index, disc in earlier { supports(disc, seed) == (index == a or index == b) }

  claim rests_on(seed, earlier, a) and rests_on(seed, earlier, b)
}

// The list has every actual contact of these discs just once, and nothing else.
pub spec fn are_the_contacts(contacts: [Contact], discs: [Disc]) -> Bool {
  has_no_repeats(contacts)
    and (every contact in contacts { is_actual(contact, discs) })
    and every contact: Contact {
      if is_actual(contact, discs) { contacts.has(contact) }
    }
}

// So whatever is counted among the contacts depends on the discs alone.
pub proof fn the_discs_settle_the_contacts(first: [Contact], second: [Contact], discs: [Disc]) {
  require are_the_contacts(first, discs), are_the_contacts(second, discs)

  claim is_permutation(first, second)

  // Both lists have each actual contact once, and no other.
  each_is_listed_once(first)
  each_is_listed_once(second)  // The same argument holds for it.
}

proof fn each_is_listed_once(contacts: [Contact]) {
  require has_no_repeats(contacts)

  claim every contact: Contact { contacts.count_of(contact) == Int(contacts.has(contact)) }

  if contacts.size > 0 { each_is_listed_once(contacts[..contacts.size - 1]) }
}

pub proof fn later_discs_alter_no_contact(discs: [Disc], count: Size) {
  require count <= discs.size

  claim every contact: Contact {
    is_actual(contact, discs[..count])
      == (max(contact.inner, contact.outer) < count and is_actual(contact, discs))
  }
}

// Two seeds touch, though the newer doesn't rest on the older.
pub spec fn is_graze(graze: Graze, discs: [Disc]) -> Bool {
  Graze { older, newer } = graze
  older < newer < discs.size
    and discs[older].kind == :seed
    and discs[newer].kind == :seed
    and are_touching(discs[older], discs[newer])
    and not rests_on(discs[newer], discs[..newer], older)
}

// A seed whose middle is on the ring is inside it.
pub spec fn crosses(contact: Contact, discs: [Disc], ring: F64, hand: Hand) -> Bool {
  contact.hand == hand
    and max(contact.inner, contact.outer) < discs.size
    and discs[contact.inner].height() <= ring < discs[contact.outer].height()
}

pub proof fn the_inner_seed_is_no_higher(contact: Contact, discs: [Disc]) {
  require is_actual(contact, discs)

  claim discs[contact.inner].height() <= discs[contact.outer].height()

  roots_keep_their_order(height_squared(discs[contact.inner]), height_squared(discs[contact.outer]))
}

proof fn roots_keep_their_order(low: Int, high: Int) {
  require 0 <= low <= high <= 2 * plot_edge * plot_edge

  claim F64(low).sqrt() <= F64(high).sqrt()

  // Within the plot, the roots of two whole numbers are farther apart than rounding can move them.
  if 0 < low < high {
    prove 1.0 <= F64(low) <= 1.8e15 and 1.0 <= F64(high) <= 1.8e15
    prove F64(high) - F64(low) >= 1.0
  }
}
