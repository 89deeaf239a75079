// Says what a split or a merge is, for the claims to go by, and proves that they account for every
// change in the counts.
import ./actual { crosses, is_actual, the_inner_seed_is_no_higher }
import ./contacts { Contact, Hand }
import ./disc { Disc }

pub spec fn leaving_count(contacts: [Contact], index: Int, hand: Hand) -> Int {
  contacts.count(contact => contact.inner == index and contact.hand == hand)
}

pub spec fn arriving_count(contacts: [Contact], index: Int, hand: Hand) -> Int {
  contacts.count(contact => contact.outer == index and contact.hand == hand)
}

// It's positive at a split, and negative at a merge.
pub spec fn gain_at(contacts: [Contact], index: Int, hand: Hand) -> Int {
  leaving_count(contacts, index, hand) - arriving_count(contacts, index, hand)
}

// The gains of the first `count` discs, leaving out those beyond the ring.
spec fn gains_inside(contacts: [Contact], discs: [Disc], ring: F64, hand: Hand, count: Int) -> Int {
  if count <= 0 or count > discs.size { return 0 }
  gains_inside(contacts, discs, ring, hand, count - 1)
    + if discs[count - 1].height() <= ring { gain_at(contacts, count - 1, hand) } else { 0 }
}

// A count changes only at the splits and merges, and by just their gain.
pub proof fn a_count_is_the_sum_of_the_gains_inside(
  contacts: [Contact],
  discs: [Disc],
  ring: F64,
  hand: Hand,
) {
  require every contact in contacts { is_actual(contact, discs) }

  claim contacts.count(contact => crosses(contact, discs, ring, hand))
    == gains_inside(contacts, discs, ring, hand, discs.size)

  if contacts.last() is some(last) {
    others = contacts[..contacts.size - 1]
    a_count_is_the_sum_of_the_gains_inside(others, discs, ring, hand)
    the_inner_seed_is_no_higher(last, discs)
    a_contact_adds_to_two_gains(others, last, discs, ring, hand, discs.size)
  }
}

proof fn a_contact_adds_to_two_gains(
  others: [Contact],
  last: Contact,
  discs: [Disc],
  ring: F64,
  hand: Hand,
  count: Int,
) {
  require 0 <= count <= discs.size

  claim gains_inside(others + [last], discs, ring, hand, count)
    == gains_inside(others, discs, ring, hand, count)
      + Int(last.hand == hand and last.inner < count and discs[last.inner].height() <= ring)
      - Int(last.hand == hand and last.outer < count and discs[last.outer].height() <= ring)

  if count > 0 {
    a_contact_adds_to_two_gains(others, last, discs, ring, hand, count - 1)
  }
}
