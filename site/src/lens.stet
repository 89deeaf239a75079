// The ways to look at a head, and the splits and merges that each one paints.
import ./contacts { Hand }
import ./gains { gain_at }
import ./garden { Garden }

// A lens that has a `hand` shows only the rows that run that way.
pub table Lens     | label: Str  | hand: Hand? {
  flower           | "Flower"    | none
  contacts         | "Contacts"  | none
  clockwise        | "Clockwise" | :clockwise
  counterclockwise | "Other way" | :counterclockwise
}

pub fn Lens.shows(self, hand: Hand) -> Bool {
  claim result
    == ((self, hand) is not (:clockwise, :counterclockwise) | (:counterclockwise, :clockwise))

  @hand is none or @hand == hand
}

// At a seed that does both, a row splits one way and rows merge the other way.
pub type Paint = split | merge | both

// Beyond the rim, a row that stops hasn't merged. It's only waiting for its next seed.
pub fn Lens.paint_at(self, garden: Garden, index: Size) -> Paint? {
  require index < garden.head.discs.size
  spec contacts = garden.spirals.contacts
  spec is_beyond_rim = garden.head.discs[index].height() > garden.latest().rim
  claim (result is some(:split | :both))
    == (not is_beyond_rim
      and any hand: Hand { @shows(hand) and gain_at(contacts, index, hand) > 0 })
  claim (result is some(:merge | :both))
    == (not is_beyond_rim
      and any hand: Hand { @shows(hand) and gain_at(contacts, index, hand) < 0 })

  junction = garden.spirals.junctions[index]
  if junction.height > garden.latest().rim { return none }
  paint_for(
    Hand.all.any(hand => @shows(hand) and junction.gain(hand) > 0),
    Hand.all.any(hand => @shows(hand) and junction.gain(hand) < 0),
  )
}

table paint_for(splits: Bool, merges: Bool) -> Paint? {
  true  | true  => :both
  true  | false => :split
  false | true  => :merge
  false | false => none
}
