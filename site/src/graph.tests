import ./disc { center }
import ./helpers/heads { sunflower }
import ./spirals { Pair }

test "a line has corners only where its count changes" {
  history = List.filled(4, Entry {}) + List.filled(13, Entry { counts: Pair { clockwise: 9 } })
  axes = Axes.fitting(history, 64)
  expect axes.line(history, :clockwise) == "0.0,130.0 73.6,130.0 85.0,73.0 170.0,73.0"
  expect axes.line(history, :counterclockwise) == "0.0,130.0 170.0,130.0"
}

test "pebbles take no room on the scale of seeds" {
  var garden = sunflower(30)
  for _ in 0..3 { garden.wedge(center) }
  garden.sow(100)
  expect history_of(garden) == garden.diary[..31] + [garden.latest()]
}

expect Axes { length: 1600, top: 36 }.ticks() == [0, 100, 400, 900]
expect Axes { length: 1200, top: 36 }.ticks() == [0, 100, 400]

// Walks along the line as it's drawn, and looks for a point whose stroke touches the label's
// digits.
fn crosses(line: Str, label: Label) -> Bool {
  corners = line.split(' ').list().map(corner => {
    (x, y) = corner.cut(',')
    (x.to_float() else panic("no x"), y?.to_float() else panic("no y"))
  })

  right = label.x + F64("{label.count}".size) * 7.0
  for index in 1..corners.size {
    (from, to) = (corners[index - 1], corners[index])
    steps = (to.0 - from.0).hypot(to.1 - from.1).to_int_clamped() * 2 + 1
    for step in 0..=steps {
      along = F64(step) / F64(steps)
      (x, y) = (from.0 + (to.0 - from.0) * along, from.1 + (to.1 - from.1) * along)
      if label.x - 1.0 <= x <= right + 1.0 and label.y - 10.0 <= y <= label.y + 1.0 { return true }
    }
  }

  false
}

fn check_labels(history: [Entry], seeds: Int) -> List<Label> {
  axes = Axes.fitting(history, seeds)
  labels = axes.labels(history)
  for hand in Hand.all {
    line = axes.line(history, hand)
    expect not labels.any(label => crosses(line, label))
  }

  labels
}

test "a sunflower's counts are all written, and off the lines at every stage of its growth" {
  set_time_limit(2m)
  history = history_of(sunflower(1600))
  for seeds in 0..1600 by 7 { _ = check_labels(history[..=seeds], 1600) }
  expect check_labels(history, 1600).map(label => label.count).sorted()
    == [2, 3, 5, 8, 13, 21, 34, 55, 89]
}

type Count = Int where 0 <= it <= 130
type Spell = Int where 1 <= it <= 130
type Spells = List<(Count, Count, Spell)> where it.size <= 12

test "no label is on a line, however the counts rise and fall" (spells: Spells) {
  var history: List<Entry> = [Entry {}]
  for (clockwise, counterclockwise, seeds) in spells {
    history.grow_by(seeds, Entry { counts: Pair { clockwise, counterclockwise } })
  }

  _ = check_labels(history, 1600)
}
