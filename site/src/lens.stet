// The ways to look at a head, and the changes in the counts that each one shows.
import ./contacts { Hand }
import ./garden { Garden }

// A lens that has a `hand` shows only the rows that run that way.
pub table Lens     | label: Str  | hand: Hand? {
  flower           | "Flower"    | none
  contacts         | "Contacts"  | none
  clockwise        | "Clockwise" | :clockwise
  counterclockwise | "Other way" | :counterclockwise
}

pub fn Lens.shows(self, hand: Hand) -> Bool { @hand is none or @hand == hand }

pub type Change = split | merge

// Beyond the rim, a row that stops hasn't merged. It's only waiting for its next seed.
pub fn Lens.change_at(self, garden: Garden, index: Size) -> Change? {
  junction = garden.spirals.junctions[index]
  if junction.height > garden.latest().rim { return none }
  for hand in Hand.all {
    gain = junction.gain(hand)
    if @shows(hand) and gain != 0 {
      return if gain > 0 { :split } else { :merge }
    }
  }

  none
}
