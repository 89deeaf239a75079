// The endings of one packet. Each is kept as the head that it has grown to, which has all its
// moves: the pebbles among its discs, and each seed's setting in its diary.
import ./actual { the_discs_settle_the_contacts }
import ./disc { Point }
import ./garden { Garden, is_start_of }
import ./lens { Lens }
import ./packets { Packet, Percent }

// There can be no more endings than there are letters.
pub table Letter | label: Str {
  a              | "A"
  b              | "B"
  c              | "C"
  d              | "D"
  e              | "E"
}

// `previous` is the ending that was shown just before this one, unless it has been removed.
pub type Endings {
  pub readonly gardens: Map<Letter, Garden>,
  pub readonly shown: Letter = :a,
  pub readonly previous: Letter? = none,
}
  claim @gardens.has(@shown)
  claim if @previous is some(letter) { letter != @shown and @gardens.has(letter) }

// No ending has gone or lost a move, and only the shown one may have gained any.
pub spec fn are_kept(before: Endings, after: Endings) -> Bool {
  every letter, garden in before.gardens {
    after.gardens.get(letter) is some(kept)
      and if letter == after.shown { is_start_of(garden, kept) } else { identical(garden, kept) }
  }
}

// `first` was pictured while its ending was `then`, and `again` is pictured at the same point now.
pub proof fn a_point_is_always_the_same(
  first: Garden,
  then: Garden,
  again: Garden,
  now: Garden,
  ring: F64,
  lens: Lens,
  index: Size,
) {
  require is_start_of(first, then), is_start_of(then, now), is_start_of(again, now)
  require index < first.head.discs.size == again.head.discs.size

  claim first.head.discs == again.head.discs and identical(first.diary, again.diary)
  claim first.counts_at(ring) == again.counts_at(ring)
  claim lens.paint_at(first, index) == lens.paint_at(again, index)

  the_discs_settle_the_contacts(first.spirals.contacts, again.spirals.contacts, first.head.discs)
}

pub fn Endings.new(packet: Packet) -> Endings {
  var gardens = Map<Letter, Garden>()
  gardens[:a] = Garden(packet)
  Endings { gardens }
}

// The shown ending, with any moves that lie ahead.
pub fn Endings.whole(self) -> read Garden { @gardens[@shown] }

pub fn Endings.is_full(self) -> Bool {
  claim result == every letter: Letter { @gardens.has(letter) }

  @free_letter() is none
}

fn Endings.free_letter(self) -> Letter? {
  Letter.all.first_where(letter => not @gardens.has(letter))
}

pub fn Endings.is_experiment(self, letter: Letter) -> Bool {
  claim result == any other, garden in @gardens { other == letter and garden.is_experiment() }

  @gardens.get(letter) is some(garden) and garden.is_experiment()
}

pub fn Endings.has_experiment(self) -> Bool {
  claim result == any _, garden in @gardens { garden.is_experiment() }

  @gardens.any((_, garden) => garden.is_experiment())
}

pub fn Endings.sow(edit self, size: Percent) { @gardens[@shown].sow(size) }
pub fn Endings.wedge(edit self, goal: Point) { @gardens[@shown].wedge(goal) }

// Adds an ending and shows it, unless there are five.
pub fn Endings.begin(edit self, take garden: Garden) {
  letter = @free_letter() else return
  @gardens[letter] = garden
  (@shown, @previous) = (letter, @shown)
}

pub fn Endings.show(edit self, letter: Letter) {
  require @gardens.has(letter), letter != @shown

  (@shown, @previous) = (letter, @shown)
}

// The shown ending stays.
pub fn Endings.remove(edit self, letter: Letter) {
  if letter == @shown { return }
  @gardens.retain((other, _) => other != letter)
  if @previous == letter { @previous = none }
}
