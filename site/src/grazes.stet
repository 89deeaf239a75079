// Finds the seeds that a seed touches without resting on them. These belong to no spiral, so
// they're kept apart from the contacts that are counted.
import ./actual { are_the_contacts, are_touching, is_actual, is_graze, rests_on }
import ./contacts { Contact, sides_of_notch, touches }
import ./disc { Disc }

// `older` and `newer` are positions in the head's list of discs.
pub data Graze { older: Size, newer: Size }

// The list has every graze among these discs just once, and nothing else.
pub spec fn are_the_grazes(grazes: [Graze], discs: [Disc]) -> Bool {
  opaque

  every graze: Graze {
    grazes.count(other => other == graze) == Int(is_graze(graze, discs))
  }
}

// Catches up with a head that has gained a disc.
pub fn add_last(edit grazes: List<Graze>, discs: [Disc]) {
  proved require discs.size > 0 and are_the_grazes(grazes, discs[..discs.size - 1])
  claim are_the_grazes(grazes, discs)

  newer = discs.size - 1
  if discs[newer].kind != :seed { return }
  sides = sides_of_notch(discs[..newer], discs[newer])
  for older, disc in discs[..newer] {
    invariant every graze: Graze {
      grazes.count(other => other == graze)
        == Int(is_graze(graze, discs) and (graze.newer < newer or graze.older < older))
    }

    if disc.kind == :seed and touches(disc, discs[newer]) and not sides.has(older) {
      grazes.push(Graze { older, newer })
    }
  }
}

// Forgets the last disc of a head that's about to lose it.
pub fn drop_last(edit grazes: List<Graze>, discs: [Disc]) {
  proved require discs.size > 0 and are_the_grazes(grazes, discs)
  claim are_the_grazes(grazes, discs[..discs.size - 1])

  grazes.retain(graze => graze.newer != discs.size - 1)
}

spec fn joins(contact: Contact, older: Size, newer: Size) -> Bool {
  (contact.inner, contact.outer) == (older, newer)
    or (contact.inner, contact.outer) == (newer, older)
}

// Between them, the two lists join a pair of discs once if they're seeds that touch, and otherwise
// not at all. This holds whichever discs a seed is taken to rest on.
pub proof fn seeds_are_joined_just_when_they_touch(
  contacts: [Contact],
  grazes: [Graze],
  discs: [Disc],
  older: Size,
  newer: Size,
) {
  require are_the_contacts(contacts, discs), are_the_grazes(grazes, discs)
  require older < newer < discs.size

  spec a = discs[older]
  spec b = discs[newer]
  claim contacts.count(contact => joins(contact, older, newer))
      + grazes.count(graze => graze == Graze { older, newer })
    == Int(a.kind == :seed and b.kind == :seed and are_touching(a, b))

  a_resting_seed_has_one_contact(contacts, discs, older, newer)
  prove grazes.count(graze => graze == Graze { older, newer })
    == Int(is_graze(Graze { older, newer }, discs))
}

proof fn a_resting_seed_has_one_contact(
  contacts: [Contact],
  discs: [Disc],
  older: Size,
  newer: Size,
) {
  require are_the_contacts(contacts, discs), older < newer < discs.size

  spec is_resting = discs[older].kind == :seed
    and discs[newer].kind == :seed
    and rests_on(discs[newer], discs[..newer], older)
  claim contacts.count(contact => joins(contact, older, newer)) == Int(is_resting)

  // If they have a contact, it's one of these four.
  ways = [
    Contact { inner: older, outer: newer, hand: :clockwise },
    Contact { inner: older, outer: newer, hand: :counterclockwise },
    Contact { inner: newer, outer: older, hand: :clockwise },
    Contact { inner: newer, outer: older, hand: :counterclockwise },
  ]

  prove is_resting
    == (is_actual(ways[0], discs)
      or is_actual(ways[1], discs)
      or is_actual(ways[2], discs)
      or is_actual(ways[3], discs))
  if contacts.find_where(contact => joins(contact, older, newer)) is some(at) {
    count_differs_at(contacts, at, contact => joins(contact, older, newer), _ => false)
  }
}
