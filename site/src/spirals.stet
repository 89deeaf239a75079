// Joins the contacts into rows, and counts them as a person would: by drawing a ring around the
// center, and seeing how many rows cross it each way.
import ./contacts { Contact, Hand, contacts_under }
import ./disc { Disc }

// A number for each of the two hands.
pub data Pair { clockwise: Int = 0, counterclockwise: Int = 0 }

pub fn Pair.of(self, hand: Hand) -> edit Int {
  match hand {
    :clockwise => @clockwise
    :counterclockwise => @counterclockwise
  }
}

// Where a disc stands in the pattern. `rows` names the row that it's in each way, by the position
// of that row's first seed. `arriving` and `leaving` count its contacts inward and outward.
pub data Junction { height: F64, rows: Pair, arriving: Pair = Pair {}, leaving: Pair = Pair {} }

// How much a count changes as the ring moves out past this disc. It's positive where a row splits,
// and negative where two merge.
pub fn Junction.gain(self, hand: Hand) -> Int { @leaving.of(hand) - @arriving.of(hand) }

// There's a junction for each disc of the head, in the same order.
pub type Spirals {
  pub readonly junctions: List<Junction> = [],
  pub readonly contacts: List<Contact> = [],
}

pub fn Spirals.new(discs: [Disc]) -> Spirals {
  var spirals = Spirals {}
  spirals.follow(discs)
  spirals
}

// Catches up with a head that has either gained discs or lost them.
pub fn Spirals.follow(edit self, discs: [Disc]) {
  while @junctions.size > discs.size { @drop_last() }
  while @junctions.size < discs.size { @add_next(discs) }
}

fn Spirals.add_next(edit self, discs: [Disc]) {
  index = @junctions.size
  rows = Pair { clockwise: index, counterclockwise: index }
  @junctions.push(Junction { height: discs[index].height(), rows })
  for contact in contacts_under(discs, index) {
    Contact { inner, outer, hand } = contact

    // The first seed to rest on another carries on its row, and a second begins a new one.
    if outer == index and @junctions[inner].leaving.of(hand) == 0 {
      @junctions[outer].rows.of(hand) = @junctions[inner].rows.of(hand)
    }

    @tally(contact, 1)
    @contacts.push(contact)
  }
}

fn Spirals.drop_last(edit self) {
  index = @junctions.size - 1
  while @contacts.last() is some(last) and max(last.inner, last.outer) == index {
    @tally(copy last, -1)
    _ = @contacts.pop()
  }

  _ = @junctions.pop()
}

fn Spirals.tally(edit self, contact: Contact, change: Int) {
  @junctions[contact.inner].leaving.of(contact.hand) += change
  @junctions[contact.outer].arriving.of(contact.hand) += change
}

// The contacts of one hand that cross a ring of this radius.
pub fn Spirals.crossing(self, ring: F64, hand: Hand) -> List<Contact> {
  @contacts.filter(contact => {
    contact.hand == hand
      and @junctions[contact.inner].height <= ring < @junctions[contact.outer].height
  })
}

pub fn Spirals.counts_at(self, ring: F64) -> Pair {
  Pair {
    clockwise: @crossing(ring, :clockwise).size,
    counterclockwise: @crossing(ring, :counterclockwise).size,
  }
}

// The spiral through a seed: inward to where it starts, and outward along all that it splits into.
pub fn Spirals.through(self, seed: Size, hand: Hand) -> List<Contact> {
  var found = List<Contact>(), innermost = seed, reached = Set.of([seed])
  for contact in reverse @contacts {
    if contact.hand == hand and contact.outer == innermost {
      found.push(contact)
      innermost = contact.inner
    }
  }

  for contact in @contacts {
    if contact.hand == hand and reached.has(contact.inner) {
      found.push(contact)
      reached.add(contact.outer)
    }
  }

  found
}
