// A garden in time: it's sown at a steady pace, while the view draws back to keep it in sight.
import ./disc { Disc, Point }
import ./endings { Endings, Letter, are_kept }
import ./garden { Garden, is_lifted, is_start_of }
import ./head { Head }
import ./packets { Packet, Percent }

pub table Pace | label: Str | speed: F64 {
  rewind       | "Rewind"   | 4.0
  pause        | "Pause"    | 0.0
  grow         | "Grow"     | 1.0
  hurry        | "Hurry"    | 4.0
}

// This many seeds come slowly enough to follow one by one.
pub const slow_seeds = 36

// Something would have begun an ending, and there are five already. Nothing has changed.
pub data NoLetterLeft {}

// `garden` is the pictured head, which is the shown ending as far as the class has gone in it.
// `laid_at` has the time at which each disc was laid. `span` is the length in the plot that's drawn
// as the radius of the flower's face, and follows the edge of the seeds smoothly. `next_disc` is
// only worked out when there's time to look at it. While a question `is_awaiting_answer`, time
// stands still and nothing is laid or lifted.
pub type World {
  pub pace: Pace = :grow,
  pub is_awaiting_answer: Bool = false,
  pub readonly seed_size: Percent = 100,
  pub readonly garden: Garden,
  pub readonly endings: Endings,
  pub readonly span: F64,
  pub readonly time: F64 = 0.0,
  pub readonly next_disc: Disc? = none,
  laid_at: List<F64> = [0.0],
  seeds_due: F64 = 1.0,
}
  claim is_start_of(@garden, @endings.whole())
  claim every method except [remove_ending] { are_kept(old @endings, @endings) }

pub fn World.new(packet: Packet) -> World {
  garden = Garden(packet)
  World { span: span_for(garden), garden, endings: Endings(packet) }
}

spec fn is_just_after(head: Head, seeds: Int) -> Bool {
  head.discs.count(disc => disc.kind == :seed) == seeds and head.discs.last()?.kind != :pebble
}

// The face is wide enough for the seeds that are about to come.
fn span_for(garden: Garden) -> F64 {
  radius = F64(garden.seed_radius())
  max(garden.latest().edge + radius * 0.6, radius * 3.5)
}

// The seconds since a disc was laid.
pub fn World.age_of(self, index: Size) -> F64 { @time - @laid_at[index] }

pub fn World.newest_at(self, time: F64) -> Size {
  @laid_at.find_last_where(laid => laid <= time) else 0
}

pub fn World.step(edit self, seconds: F64) {
  claim if old @is_awaiting_answer { identical(self, old self) }

  if @is_awaiting_answer { return }
  @time += seconds
  @seeds_due += @seeds_a_second() * @pace.speed * seconds
  while @seeds_due >= 1.0 {
    if @pace == :rewind { @take_back() } else { @sow() }
    @seeds_due -= 1.0
  }

  is_slow = @pace == :pause or (@pace == :grow and @garden.head.seeds_placed() < slow_seeds)
  @next_disc = if is_slow {
    @next_disc else @move_ahead() else @garden.next_seed(@seed_size)
  } else {
    none
  }

  @span *= (span_for(@garden) / @span).pow(1.0 - (-5.0 * seconds).exp())
}

fn World.seeds_a_second(self) -> F64 { min(1.5 + F64(@garden.head.seeds_placed()) / 12.0, 20.0) }

// The seed or pebble that going forward would replay first.
pub fn World.move_ahead(self) -> Disc? { @endings.whole().head.discs.get(@garden.head.discs.size) }

// The slider and the pebbles would have to begin an ending, and there are five already.
pub fn World.refuses_changes(self) -> Bool {
  claim result
    == (@garden.head.discs.size < @endings.whole().head.discs.size
      and every letter: Letter { @endings.gardens.has(letter) })

  @move_ahead() is not none and @endings.is_full()
}

// Goes on to the next seed, by way of any pebbles that come before it.
pub fn World.sow(edit self) {
  claim if old @is_awaiting_answer { identical(self, old self) }

  if @is_awaiting_answer { return }
  @reach(@garden.head.seeds_placed() + 1)
}

// Pauses just after this seed, before any pebble that followed it.
pub fn World.go_to(edit self, seeds: Size) {
  claim if old @is_awaiting_answer { identical(self, old self) }
  claim if not old @is_awaiting_answer {
    @pace == :pause
      and @endings.shown == old @endings.shown
      and if seeds <= @endings.whole().head.seeds_placed() { is_just_after(@garden.head, seeds) }
  }

  claim if seeds <= old @endings.whole().head.seeds_placed() { identical(@endings, old @endings) }

  if @is_awaiting_answer { return }
  @reach(seeds)
  @stand_still()
}

fn World.reach(edit self, seeds: Size) {
  // Any seeds that are new come after the replayed ones, which leave the slider at their setting.
  setting = if @move_ahead() is none { @seed_size } else { @endings.whole().newest_setting() }
  for _ in @endings.whole().head.seeds_placed()..seeds { @endings.sow(setting) }

  head = @endings.whole().head
  size = if seeds <= head.seeds_placed() { head.size_after(seeds) } else { head.discs.size }
  if size == @garden.head.discs.size { return }
  @garden = @endings.whole().as_far_as(size)
  @set_slider_to_newest()
}

// After a jump, the face can't take its time to fit the seeds.
fn World.stand_still(edit self) {
  (@pace, @seeds_due, @span) = (:pause, 0.0, span_for(@garden))
}

pub fn World.wedge(edit self, goal: Point) {
  claim fails == old @refuses_changes()
  claim if old @is_awaiting_answer or old @refuses_changes() { identical(self, old self) }
  claim if old @move_ahead() is not none {
    identical(self, old self) or not (old @endings.gardens).has(@endings.shown)
  }

  if not @make_way_for_change(has_effect: @garden.can_wedge()) { return }
  @endings.wedge(goal)
  @garden = @endings.whole()
  @catch_up_with_garden()
}

pub fn World.set_seed_size(edit self, size: Percent) {
  claim fails == old @refuses_changes()
  claim if old @is_awaiting_answer or old @refuses_changes() { identical(self, old self) }
  claim if old @move_ahead() is not none {
    identical(self, old self) or not (old @endings.gardens).has(@endings.shown)
  }

  if not @make_way_for_change(has_effect: size != @seed_size) { return }
  @seed_size = size
  @next_disc = none
}

// Returns whether to go on with a pebble or a new size. If moves lie ahead, that's in a new ending.
fn World.make_way_for_change(edit self, has_effect: Bool) -> Bool {
  if @refuses_changes() { fail NoLetterLeft {} }
  if @is_awaiting_answer or not has_effect { return false }
  if @move_ahead() is not none { @begin_ending() }
  true
}

pub fn World.begin_ending(edit self) {
  claim fails == old @endings.is_full()
  claim if old @is_awaiting_answer or old @endings.is_full() {
    identical(self, old self)
  } else {
    not (old @endings.gardens).has(@endings.shown) and identical(@endings.whole(), old @garden)
  }

  claim identical(@garden, old @garden)

  if @endings.is_full() { fail NoLetterLeft {} }
  if @is_awaiting_answer { return }
  @endings.begin(@garden)
  @set_slider_to_newest()

  // Otherwise moves would lie ahead again at once, and one drag of the slider would use every
  // letter.
  if @pace == :rewind { @pace = :pause }
}

// Pauses in a new ending, which is the pictured head without its newest pebble.
pub fn World.lift_pebble(edit self) {
  claim @garden.head.seeds_placed() == old @garden.head.seeds_placed()
  claim @garden.head.seeds_left == old @garden.head.seeds_left

  spec has_none = every disc in old @garden.head.discs { disc.kind != :pebble }
  claim fails == (old @endings.is_full() and not has_none)
  claim if old @is_awaiting_answer or old @endings.is_full() or has_none {
    identical(self, old self)
  } else {
    is_lifted(old @garden, @garden)
      and @pace == :pause
      and not (old @endings.gardens).has(@endings.shown)
      and identical(@endings.whole(), @garden)
      and @endings.previous == old @endings.shown
  }

  if not @garden.has_pebble() { return }
  if @endings.is_full() { fail NoLetterLeft {} }
  if @is_awaiting_answer { return }
  @garden = @garden.without_newest_pebble()
  @endings.begin(@garden)
  @set_slider_to_newest()
  @stand_still()
}

// Pauses at the same number of seeds in this ending, or at its last seed if it has fewer.
pub fn World.show_ending(edit self, letter: Letter) {
  require @endings.gardens.has(letter)
  claim if old @is_awaiting_answer { identical(self, old self) } else { @endings.shown == letter }
  claim identical(@endings.gardens, old @endings.gardens)
  claim if @endings.shown != old @endings.shown {
    is_just_after(
      @garden.head,
      min(old @garden.head.seeds_placed(), @endings.whole().head.seeds_placed()),
    )
  }

  if @is_awaiting_answer { return }
  if letter != @endings.shown {
    @endings.show(letter)
    head = @endings.whole().head
    seeds = min(@garden.head.seeds_placed(), head.seeds_placed())
    @garden = @endings.whole().as_far_as(head.size_after(seeds))
    @set_slider_to_newest()
  }

  @stand_still()
}

pub fn World.remove_ending(edit self, letter: Letter) {
  claim if old @is_awaiting_answer { identical(self, old self) }
  claim every other, garden in old @endings.gardens {
    if other != letter or other == old @endings.shown {
      identical(@endings.gardens.get(other), some(garden))
    }
  }

  if @is_awaiting_answer { return }
  @endings.remove(letter)
}

fn World.take_back(edit self) {
  if @garden.head.discs.size > 1 {
    @garden.take_back()
    @set_slider_to_newest()
  }

  if @garden.head.discs.size == 1 { (@pace, @seeds_due) = (:pause, 1.0) }
}

fn World.set_slider_to_newest(edit self) {
  @seed_size = @garden.newest_setting()
  @catch_up_with_garden()
}

// The pictured head may have gained or lost discs. Any new ones count as laid just now.
fn World.catch_up_with_garden(edit self) {
  count = @garden.head.discs.size
  @laid_at.truncate(count)
  @laid_at.grow_by(count - @laid_at.size, @time)
  @next_disc = none
}
