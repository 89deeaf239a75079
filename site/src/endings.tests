import ./disc { center }
import ./world { NoLetterLeft, World }

// A plain model of README.md's rules for going back and forth, and for endings. It keeps lists of
// moves, and never takes a head apart.
type Move = seed(Percent) | pebble(Point)

data Model {
  endings: Map<Letter, List<Move>>,
  shown: Letter = :a,
  previous: Letter? = none,
  played: Int = 0,
  slider: Percent = 100,
}

fn seeds_in(moves: [Move]) -> Int { moves.count(move => move is :seed(_)) }

// `heads` has those that are grown already, beginning with the empty one.
fn grown_by(edit heads: Map<List<Move>, Garden>, moves: List<Move>) -> Garden {
  if heads.get(moves) is some(known) { return known }
  var garden = grown_by(edit heads, moves[..moves.size - 1])
  match moves[moves.size - 1] {
    :seed(size) => garden.sow(size)
    :pebble(goal) => garden.wedge(goal)
  }

  heads[moves] = garden
  garden
}

fn Model.behind(self) -> List<Move> { @endings[@shown][..@played] }
fn Model.has_moves_ahead(self) -> Bool { @played < @endings[@shown].size }
fn Model.is_full(self) -> Bool { @endings.size == 5 }

fn Model.stand_at(edit self, played: Int) {
  (@played, @slider) = (played, 100)
  for move in @behind() {
    if move is :seed(size) { @slider = size }
  }
}

fn Model.go_to(edit self, seeds: Int) {
  while seeds_in(@behind()) < seeds {
    if not @has_moves_ahead() { @endings[@shown].push(:seed(@slider)) }
    @stand_at(@played + 1)
  }

  while seeds_in(@behind()) > seeds or @behind().last() is some(:pebble(_)) {
    @stand_at(@played - 1)
  }
}

fn Model.begin(edit self) -> Bool {
  if @is_full() { return false }
  free = Letter.all.filter(letter => not @endings.has(letter))[0]
  @endings[free] = @behind()
  (@shown, @previous) = (free, @shown)
  @stand_at(@played)
  true
}

fn Model.may_change(edit self) -> Bool { not @has_moves_ahead() or @begin() }

type Seeds = Int where 0 <= it <= 14
type Setting = small | usual | large

type Step =
  | go_to(Seeds)
  | sow
  | grow
  | rewind
  | slide(Setting)
  | wedge(Bool)
  | lift
  | begin
  | show(Letter)
  | remove(Letter)

type Steps = List<Step> where it.size <= 40

fn is_refused(attempt: fn() fails NoLetterLeft) -> Bool {
  attempt() catch _ { return true }
  false
}

fn take_step(edit world: World, edit model: Model, step: Step) {
  match step {
    :go_to(seeds) => {
      world.go_to(seeds)
      model.go_to(seeds)
    }
    :sow => {
      world.sow()
      model.go_to(seeds_in(model.behind()) + 1)
    }
    :grow => {
      world.pace = :grow
      world.step(1.0)
      expect world.garden.head.seeds_placed() > seeds_in(model.behind())
      model.go_to(world.garden.head.seeds_placed())
    }
    :rewind => {
      world.pace = :rewind
      world.step(0.2)
      played = world.garden.head.discs.size - 1
      expect played < model.played or played == 0
      if played < model.played { model.stand_at(played) }
    }
    :slide(setting) => {
      size: Percent = [40, 100, 170][Int(setting)]
      expect is_refused(() => world.set_seed_size(size))
        == (model.is_full() and model.has_moves_ahead())
      if size != model.slider and model.may_change() { model.slider = size }
    }
    :wedge(is_aside) => {
      goal = if is_aside { Point { x: 20_000, y: 9000 } } else { center }
      expect is_refused(() => world.wedge(goal)) == (model.is_full() and model.has_moves_ahead())
      if model.may_change() {
        model.endings[model.shown].push(:pebble(goal))
        model.played += 1
      }
    }
    :lift => {
      found = model.behind().find_last_where(move => move is :pebble(_))
      expect is_refused(() => world.lift_pebble()) == (model.is_full() and found is not none)
      newest = found else return
      if not model.begin() { return }
      expect world.pace == :pause
      _ = model.endings[model.shown].remove(newest)
      model.stand_at(model.played - 1)
    }
    :begin => {
      expect is_refused(() => world.begin_ending()) == model.is_full()
      _ = model.begin()
    }
    :show(letter) => {
      moves = copy model.endings.get(letter) else return
      world.show_ending(letter)
      expect world.pace == :pause
      if letter == model.shown { return }
      seeds = min(seeds_in(model.behind()), seeds_in(moves))
      (model.shown, model.previous) = (letter, model.shown)
      model.stand_at(0)
      model.go_to(seeds)
    }
    :remove(letter) => {
      world.remove_ending(letter)
      if letter != model.shown { _ = model.endings.swap_remove(letter) }
      if letter == model.previous { model.previous = none }
    }
  }
}

test "whatever a class does, each ending is the head that its own moves grow" (
  packet: Packet,
  steps: Steps,
) {
  set_time_limit(10m)
  var world = World(packet), model = Model { endings: Map.of([Letter.a], first => (first, [])) }
  var heads = Map<List<Move>, Garden>()
  heads[[]] = Garden(packet)
  take_step(edit world, edit model, :go_to(6))
  for step in steps {
    take_step(edit world, edit model, step)

    // This compares the contacts, the rows and the counts too, which are all that the paint goes
    // by.
    expect world.garden == grown_by(edit heads, model.behind())
    expect world.seed_size == model.slider
    expect (world.endings.shown, world.endings.previous) == (model.shown, model.previous)
    expect Letter.all.all(letter => world.endings.gardens.has(letter) == model.endings.has(letter))
  }

  for letter, moves in model.endings {
    expect world.endings.gardens[letter] == grown_by(edit heads, moves)
    expect world.endings.is_experiment(letter) == moves.any(move => move != :seed(100))
  }
}

fn pebbles_in(garden: Garden) -> Int { garden.head.discs.count(disc => disc.kind == :pebble) }

test "each ending has its own forty pebbles, counting those that it began with" {
  var world = World(:sunflower)
  for seeds in [10, 11] {
    world.go_to(seeds)
    for _ in 0..25 { world.wedge(center) }
  }

  // A pebble that's refused begins no ending, even with moves ahead.
  world.go_to(13)
  world.go_to(12)
  world.wedge(center)
  expect world.endings.gardens.size == 1

  world.go_to(11)
  for _ in 0..25 { world.wedge(center) }
  expect world.endings.gardens.values().map(pebbles_in) == [40, 40]
}

test "a lift leaves what lay ahead in the old ending, and sets the slider as a new ending does" {
  var world = World(:sunflower)
  for seeds in [10, 20, 30] {
    world.go_to(seeds)
    world.wedge(center)
    world.set_seed_size(100 + seeds)
  }

  world.go_to(25)
  old_ending = copy world.endings.whole()
  world.lift_pebble()
  expect world.endings.gardens[:a] == old_ending and world.move_ahead() is none
  expect (pebbles_in(world.garden), world.garden.head.seeds_placed()) == (1, 25)

  world.set_seed_size(200)
  world.pace = :hurry
  world.lift_pebble()
  expect (world.endings.shown, world.seed_size, world.pace) == (:c, 120, :pause)
}

test "dragging the slider during a rewind begins just one ending" {
  var world = World(:sunflower)
  world.go_to(40)
  world.pace = :rewind
  for size in 101..=110 {
    world.step(0.2)
    world.set_seed_size(size)
  }

  expect (world.endings.gardens.size, world.pace, world.seed_size) == (2, :pause, 110)
}

test "the dashed circle is on the move that's ahead, whatever its kind or size" {
  var world = World(:sunflower)
  world.go_to(20)
  world.wedge(center)
  world.go_to(21)
  world.set_seed_size(200)
  world.go_to(22)
  discs = copy world.garden.head.discs
  for (seeds, next) in [(19, 20), (20, 21), (21, 23)] {
    world.go_to(seeds)
    world.step(0.05)
    expect world.next_disc == discs[next]
  }
}
