// Joins the contacts into rows, and counts them as a person would: by drawing a ring around the
// center, and seeing how many rows cross it each way.
import ./actual { are_the_contacts, crosses, later_discs_alter_no_contact }
import ./contacts { Contact, Hand, contacts_under }
import ./disc { Disc }
import ./gains { arriving_count, leaving_count }

// A number for each of the two hands.
pub data Pair { clockwise: Int = 0, counterclockwise: Int = 0 }

pub fn Pair.of(self, hand: Hand) -> edit Int {
  match hand {
    :clockwise => @clockwise
    :counterclockwise => @counterclockwise
  }
}

// Where a disc stands in the pattern. `rows` names the row that it's in each way, by the position
// of that row's first seed. `arriving` and `leaving` count its contacts inward and outward.
pub data Junction { height: F64, rows: Pair, arriving: Pair = Pair {}, leaving: Pair = Pair {} }

// How much a count changes as the ring moves out past this disc. It's positive where a row splits,
// and negative where two merge.
pub fn Junction.gain(self, hand: Hand) -> Int { @leaving.of(hand) - @arriving.of(hand) }

// There's a junction for each disc of the head, in the same order.
pub type Spirals {
  pub readonly junctions: List<Junction> = [],
  pub readonly contacts: List<Contact> = [],
}

spec fn is_tallied(junctions: [Junction], contacts: [Contact]) -> Bool {
  every index, junction in junctions {
    every hand: Hand {
      junction.leaving.of(hand) == leaving_count(contacts, index, hand)
        and junction.arriving.of(hand) == arriving_count(contacts, index, hand)
    }
  }
}

spec fn are_oldest_first(contacts: [Contact]) -> Bool {
  every later in 0..contacts.size {
    every earlier in 0..later { contacts[earlier].newer() <= contacts[later].newer() }
  }
}

spec fn has_heights_of(junctions: [Junction], discs: [Disc]) -> Bool {
  junctions.size == discs.size
    and every index, disc in discs { identical(junctions[index].height, disc.height()) }
}

// The spirals are up to date with these discs.
pub spec fn describes(spirals: Spirals, discs: [Disc]) -> Bool {
  opaque

  are_the_contacts(spirals.contacts, discs)
    and are_oldest_first(spirals.contacts)
    and has_heights_of(spirals.junctions, discs)
    and is_tallied(spirals.junctions, spirals.contacts)
}

// The longer list goes on with contacts that the last disc made, which only a seed can.
pub spec fn differ_by_the_last(shorter: [Contact], longer: [Contact], discs: [Disc]) -> Bool {
  shorter.size <= longer.size
    and longer[..shorter.size] == shorter
    and every contact in longer[shorter.size..] {
      contact.newer() == discs.size - 1 and discs[contact.newer()].kind == :seed
    }
}

pub fn Spirals.new(discs: [Disc]) -> Spirals {
  claim describes(result, discs)

  var spirals = Spirals {}
  for count in 0..discs.size { spirals.add_last(discs[..count + 1]) }

  spirals
}

// Catches up with a head that has gained a disc.
pub fn Spirals.add_last(edit self, discs: [Disc]) {
  proved require discs.size > 0 and describes(self, discs[..discs.size - 1])
  claim describes(self, discs)
  claim differ_by_the_last(old @contacts, @contacts, discs)

  index = @junctions.size
  rows = Pair { clockwise: index, counterclockwise: index }
  @junctions.push(Junction { height: discs[index].height(), rows })
  proof later_discs_alter_no_contact(discs, index)
  found = contacts_under(discs, index)
  for done, contact in found {
    invariant @contacts == old @contacts + found[..done]
    invariant has_heights_of(@junctions, discs)
    invariant is_tallied(@junctions, @contacts)

    Contact { inner, outer, hand } = contact

    // The first seed to rest on another carries on its row, and a second begins a new one.
    if outer == index and @junctions[inner].leaving.of(hand) == 0 {
      @junctions[outer].rows.of(hand) = @junctions[inner].rows.of(hand)
    }

    @tally(contact, 1)
    @contacts.push(contact)
  }
}

// Forgets the last disc of a head that's about to lose it.
pub fn Spirals.drop_last(edit self, discs: [Disc]) {
  proved require discs.size > 0 and describes(self, discs)
  claim describes(self, discs[..discs.size - 1])
  claim differ_by_the_last(@contacts, old @contacts, discs)

  index = discs.size - 1
  proof later_discs_alter_no_contact(discs, index)
  while @contacts.last() is some(last) and last.newer() == index {
    invariant @contacts.size <= old @contacts.size
      and @contacts == (old @contacts)[..@contacts.size]
    invariant every at in @contacts.size..old @contacts.size {
      (old @contacts)[at].newer() == index
    }

    invariant has_heights_of(@junctions, discs)
    invariant is_tallied(@junctions, @contacts)

    @tally(copy last, -1)
    _ = @contacts.pop()
  }

  _ = @junctions.pop()
}

fn Spirals.tally(edit self, contact: Contact, change: Int) {
  @junctions[contact.inner].leaving.of(contact.hand) += change
  @junctions[contact.outer].arriving.of(contact.hand) += change
}

// The contacts of one hand that cross a ring of this radius.
pub fn Spirals.crossing(self, ring: F64, hand: Hand) -> List<Contact> {
  @contacts.filter(contact => {
    contact.hand == hand
      and @junctions[contact.inner].height <= ring < @junctions[contact.outer].height
  })
}

// The counts are those of the contacts that join two of these discs across the ring.
pub spec fn are_counted(counts: Pair, contacts: [Contact], discs: [Disc], ring: F64) -> Bool {
  counts.clockwise == contacts.count(contact => crosses(contact, discs, ring, :clockwise))
    and counts.counterclockwise
      == contacts.count(contact => crosses(contact, discs, ring, :counterclockwise))
}

pub fn Spirals.counts_at(self, ring: F64) -> Pair {
  claim every discs: List<Disc> {
    if describes(self, discs) { are_counted(result, @contacts, discs, ring) }
  }

  Pair {
    clockwise: @crossing(ring, :clockwise).size,
    counterclockwise: @crossing(ring, :counterclockwise).size,
  }
}

// The spiral through a seed: inward to where it starts, and outward along all that it splits into.
pub fn Spirals.through(self, seed: Size, hand: Hand) -> List<Contact> {
  claim every contact in result { contact.hand == hand and @contacts.has(contact) }

  // A seed that fills an old hole is newer than those above it, so age isn't the order to go by.
  var outward = @contacts.filter(contact => contact.hand == hand)
  outward.sort_with((a, b) => @is_lower(a.outer, b.outer))

  var found = List<Contact>(), innermost = seed, reached = Set.of([seed])
  for contact in reverse outward {
    if contact.outer == innermost {
      found.push(contact)
      innermost = contact.inner
    }
  }

  for contact in outward {
    if reached.has(contact.inner) {
      found.push(contact)
      reached.add(contact.outer)
    }
  }

  found
}

fn Spirals.is_lower(self, a: Size, b: Size) -> Bool {
  (first, second) = (@junctions[a].height, @junctions[b].height)
  first < second or (first == second and a < b)
}
