// Grows a head from a packet, and keeps a diary of the spiral counts at its rim.
import ./actual { are_the_contacts }
import ./contacts { Contact }
import ./disc { Disc, Point, Radius, largest_radius }
import ./grazes { Graze, are_the_grazes }
import ./head { Head, is_sown, is_wedged }
import ./notch { is_settled, settle }
import ./packets { Packet, Percent, eased, smallest_size }
import ./rim { next_rim }
import ./room { has_no_room, is_nearest_room, nearest_room }
import ./spirals { Pair, Spirals, are_counted, describes, differ_by_the_last }

part proofs/garden

// Hundreds of pebbles could push the seeds out to the edge of the plot.
const most_pebbles = 40

// How things stood just after a disc was laid. `scale` multiplies the packet's sizes, and is on its
// way to `wanted`. The seeds reach as far as `edge`, and `counts` were taken at `rim`, inside which
// they're all buried.
pub data Entry {
  wanted: Percent = smallest_size,
  scale: F64 = 1.0,
  edge: F64 = 0.0,
  rim: F64 = 0.0,
  counts: Pair = Pair {},
}

// The diary has an entry for each disc of the head.
pub type Garden {
  pub readonly packet: Packet,
  pub readonly head: Head,
  pub readonly spirals: Spirals,
  pub readonly grazes: List<Graze> = [],
  pub readonly diary: List<Entry>,
}
  claim @head.starting_count == @packet.count
  claim describes(@spirals, @head.discs)
  claim are_the_grazes(@grazes, @head.discs)
  claim @diary.size == @head.discs.size
  claim is_faithful(@diary, @spirals.contacts, @head.discs)
  claim are_sized(@head.discs, @diary, @packet)

// A seed's size comes from the settings so far, and no pebble has any say in it.
spec fn are_sized(discs: [Disc], diary: [Entry], packet: Packet) -> Bool {
  opaque

  diary.size == discs.size and every index in 1..discs.size {
    placed = discs[..index].count(disc => disc.kind == :seed)
    (before, entry) = (diary[index - 1], diary[index])
    if discs[index].kind == :seed {
      identical(entry.scale, eased(before.scale, placed, entry.wanted))
        and discs[index].radius == packet.radius(placed, entry.scale)
    } else {
      identical(entry.scale, before.scale)
    }
  }
}

// Each entry counts the contacts among the discs that had been laid by then.
spec fn is_faithful(diary: [Entry], contacts: [Contact], discs: [Disc]) -> Bool {
  opaque

  diary.size == discs.size and every index, entry in diary {
    are_counted(entry.counts, contacts, discs[..index + 1], entry.rim)
  }
}

spec fn keeps_its_past(earlier: Garden, later: Garden) -> Bool {
  earlier.packet == later.packet
    and earlier.diary.size <= later.diary.size
    and identical(later.diary[..earlier.diary.size], earlier.diary[..])
}

// The later garden has every seed, pebble and count of the earlier one, and may go on from there.
pub spec fn is_start_of(earlier: Garden, later: Garden) -> Bool {
  keeps_its_past(earlier, later)
    and later.head.discs[..earlier.head.discs.size] == earlier.head.discs
}

// The newest pebble has gone, and all that was laid before it is as it was. Each seed that came
// after it has its old size and setting, and is in the innermost notch that there now was.
pub spec fn is_lifted(before: Garden, after: Garden) -> Bool {
  (was, now) = (before.head.discs, after.head.discs)
  lifted = was.find_last_where(disc => disc.kind == :pebble) else return false
  now.size == was.size - 1
    and now[..lifted] == was[..lifted]
    and identical(after.diary[..lifted], before.diary[..lifted])
    and every index in lifted..now.size {
      now[index].kind == :seed
        and now[index].radius == was[index + 1].radius
        and after.diary[index].wanted == before.diary[index + 1].wanted
        and is_settled(now[index].at, now[..index], now[index].radius)
    }
}

pub fn Garden.new(packet: Packet) -> Garden {
  head = Head(packet.count)
  Garden { packet, spirals: Spirals(head.discs), head, diary: [Entry {}] }
}

pub fn Garden.latest(self) -> Entry { @diary[@diary.size - 1] }

// Where the slider stood for the newest seed.
pub fn Garden.newest_setting(self) -> Percent {
  if @head.seeds_placed() == 0 { 100 } else { @latest().wanted }
}

// The counts at the rim just after this many seeds, if it got that far.
pub fn Garden.counts_after(self, seeds: Size) -> Pair? {
  if seeds > @head.seeds_placed() { return none }
  @diary[@head.size_after(seeds) - 1].counts
}

// The garden as it was when it had this many discs. Nothing is searched for, so this is quick.
pub fn Garden.as_far_as(self, size: Size) -> Garden {
  require 1 <= size <= @head.discs.size
  claim is_start_of(result, self) and result.head.discs.size == size

  var earlier = copy self
  while earlier.head.discs.size > size { earlier.take_back() }
  earlier
}

// The garden that would have grown without its newest pebble. The seeds that came after that are
// sown again, since they may have rested on it, or have passed over the place where it lay.
pub fn Garden.without_newest_pebble(self) -> Garden {
  require @has_pebble()
  claim is_lifted(self, result)
  claim result.head.seeds_placed() == @head.seeds_placed()
  claim result.head.seeds_left == @head.seeds_left

  lifted = @head.discs.find_last_where(disc => disc.kind == :pebble) else panic("there's a pebble")
  var garden = @as_far_as(lifted)
  for index in lifted + 1..@diary.size {
    invariant garden.packet == @packet and garden.diary.size == index - 1
    invariant garden.head.discs[..lifted] == @head.discs[..lifted]
    invariant identical(garden.diary[..lifted], @diary[..lifted])
    invariant garden.head.seeds_placed() == @head.discs[..index].count(disc => disc.kind == :seed)
    invariant identical(garden.latest().scale, @diary[index - 1].scale)
    invariant every earlier in lifted..index - 1 {
      seed = garden.head.discs[earlier]
      seed.kind == :seed
        and seed.radius == @head.discs[earlier + 1].radius
        and garden.diary[earlier].wanted == @diary[earlier + 1].wanted
        and is_settled(seed.at, garden.head.discs[..earlier], seed.radius)
    }

    garden.sow(@diary[index].wanted)
    if garden.diary.size != index { panic("every packet fits the plot") }
  }

  garden
}

// The spirals that cross a ring each way. The contacts are the actual ones, by the garden's claims.
pub fn Garden.counts_at(self, ring: F64) -> Pair {
  claim are_counted(result, @spirals.contacts, @head.discs, ring)

  @spirals.counts_at(ring)
}

// The radius of the next seed, if the scale stays as it is.
pub fn Garden.seed_radius(self) -> Radius { @packet.radius(@head.seeds_placed(), @latest().scale) }

fn Garden.pebble_radius(self) -> Radius { min(@seed_radius() * 12 / 5, largest_radius) }

pub fn Garden.can_wedge(self) -> Bool {
  @head.seeds_left > 0 and @head.discs.count(disc => disc.kind == :pebble) < most_pebbles
}

pub fn Garden.has_pebble(self) -> Bool { @head.discs.any(disc => disc.kind == :pebble) }

// Any other head can be grown again exactly, just by opening its packet.
pub fn Garden.is_experiment(self) -> Bool {
  claim result == any index, disc in @head.discs {
    disc.kind == :pebble or (disc.kind == :seed and @diary[index].wanted != 100)
  }

  for index, disc in @head.discs {
    if disc.kind == :pebble or (disc.kind == :seed and @diary[index].wanted != 100) { return true }
  }

  false
}

// Where `sow` would put a seed.
pub fn Garden.next_seed(self, wanted: Percent) -> Disc? {
  if @head.seeds_left == 0 { return none }
  radius = @packet.radius(@head.seeds_placed(), @next_scale(wanted))
  Disc { at: try settle(@head.discs, radius), radius }
}

// Where `wedge` would put a pebble.
pub fn Garden.next_pebble(self, goal: Point) -> Disc? {
  claim if result is some(pebble) {
    pebble.radius == @pebble_radius()
      and is_nearest_room(pebble.at, @head.discs, pebble.radius, goal)
  }

  if not @can_wedge() { return none }
  radius = @pebble_radius()
  Disc { at: try nearest_room(@head.discs, radius, goal), radius, kind: :pebble }
}

// Sows one seed, whose size is a step nearer to the one that's wanted.
pub fn Garden.sow(edit self, wanted: Percent) {
  spec radius = old @packet.radius(@head.seeds_placed(), @next_scale(wanted))
  claim if old @head.seeds_left == 0 or has_no_room(old @head.discs, radius) {
    identical(self, old self)
  } else {
    is_sown(old @head.discs, @head.discs, radius)
  }

  claim keeps_its_past(old self, self)

  // Moving the slider down never leaves the counts and the paint more than two widths behind.
  claim if @diary.size > old @diary.size {
    @latest().wanted == wanted
      and if any entry in old @diary { entry.wanted > wanted } {
        @latest().rim >= @head.discs[old @diary.size].height() - F64(4 * radius)
      }
  }

  (before, scale) = (@latest(), @next_scale(wanted))
  if not @head.sow(@packet.radius(@head.seeds_placed(), scale)) { return }

  @spirals.add_last(@head.discs)
  grazes.add_last(edit @grazes, @head.discs)
  seed = @head.discs[@head.discs.size - 1]
  edge = max(before.edge, seed.height() + F64(seed.radius))
  rim = next_rim(@head, @packet, @diary, wanted, scale)
  @diary.push(Entry { wanted, scale, edge, rim, counts: @spirals.counts_at(rim) })
  proof the_last_disc_alters_no_earlier_entry(
    @diary,
    old @spirals.contacts,
    @spirals.contacts,
    @head.discs,
  )
}

fn Garden.next_scale(self, wanted: Percent) -> F64 {
  eased(@latest().scale, @head.seeds_placed(), wanted)
}

pub fn Garden.wedge(edit self, goal: Point) {
  spec radius = old @pebble_radius()
  claim if not old @can_wedge() or has_no_room(old @head.discs, radius) {
    identical(self, old self)
  } else {
    is_wedged(old @head.discs, @head.discs, radius, goal)
  }

  claim keeps_its_past(old self, self)

  before = @latest()
  if not @can_wedge() or not @head.wedge(@pebble_radius(), goal) { return }
  @spirals.add_last(@head.discs)
  grazes.add_last(edit @grazes, @head.discs)
  @diary.push(before)

  // A pebble makes no contact, so the last counts still stand.
  prove @spirals.contacts == old @spirals.contacts
  proof a_pebble_alters_no_count(
    before,
    old @spirals.contacts,
    old @head.discs,
    @head.discs[@head.discs.size - 1],
  )
  proof the_last_disc_alters_no_earlier_entry(
    @diary,
    old @spirals.contacts,
    @spirals.contacts,
    @head.discs,
  )
}

pub fn Garden.take_back(edit self) {
  claim @head.discs == (old @head.discs)[..max(old @head.discs.size - 1, 1)]
  claim keeps_its_past(self, old self)

  if @head.discs.size == 1 { return }
  @spirals.drop_last(@head.discs)
  grazes.drop_last(edit @grazes, @head.discs)
  @head.take_back()
  @diary.truncate(@head.discs.size)
  proof the_last_disc_alters_no_earlier_entry(
    old @diary,
    @spirals.contacts,
    old @spirals.contacts,
    old @head.discs,
  )
}
