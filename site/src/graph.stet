// Lays out a graph of the counts over the life of an ending. Both axes go by square roots, so that
// the early counts have room too.
import ./contacts { Hand }
import ./findings { Plateau, plateaus }
import ./garden { Entry, Garden }

pub const width = 340.0
pub const height = 130.0

const headroom = 16.0
const label_spacing = 22.0
const room_for_last_tick = 75.0

// A history is a diary without its pebbles, so each entry's position is its number of seeds.
pub fn history_of(garden: Garden) -> List<Entry> {
  var entries = List<Entry>()
  for index, disc in garden.head.discs {
    if disc.kind != :pebble { entries.push(garden.diary[index]) }
  }

  entries
}

// `length` and `top` are the values at the ends of the axes.
pub data Axes { length: Int, top: Int }

pub fn Axes.fitting(entries: [Entry], seeds: Int) -> Axes {
  var top = 36
  for entry in entries {
    top = max(top, max(entry.counts.clockwise, entry.counts.counterclockwise))
  }

  Axes { length: seeds, top }
}

pub fn Axes.x(self, seeds: Int) -> F64 { (F64(seeds) / F64(@length)).sqrt() * width }

// The numbers on the scale of seeds, before the packet's count at its end.
pub fn Axes.ticks(self) -> List<Int> {
  [0, 100, 400, 900].filter(seeds => @x(seeds) < width - room_for_last_tick)
}

fn Axes.y(self, count: Int) -> F64 {
  height - (F64(count) / F64(@top)).sqrt() * (height - headroom)
}

// The corners of one count's line, as SVG writes them.
pub fn Axes.line(self, history: [Entry], hand: Hand) -> Text {
  counts = history.map(entry => entry.counts.of(hand))
  var corners = List<Text>()
  for index, count in counts {
    if counts.get(index - 1) == count and counts.get(index + 1) == count { continue }
    corners.push("{@x(index).to_fixed(1)},{@y(count).to_fixed(1)}")
  }

  corners.join(" ")
}

// x and y are the left end of the text's baseline.
pub data Label { hand: Hand, count: Int, x: F64, y: F64 }

// These allow for a wide typeface, and `margin` for the thickness of a line.
const digit_width = 7.7
const ascent = 10.0
const margin = 1.5

fn Label.right(self) -> F64 { @x + F64("{@count}".size) * digit_width }

fn Label.crowds(self, other: Label) -> Bool {
  if @hand == other.hand and (@x - other.x).hypot(@y - other.y) < label_spacing { return true }
  @x < other.right() + margin
    and other.x < @right() + margin
    and (@y - other.y).abs() < ascent + margin
}

// Whether the label is inside the graph, and off both of the lines.
fn Axes.has_room_for(self, label: Label, history: [Entry]) -> Bool {
  if label.x < 0.0 or label.right() > width or label.y < ascent or label.y > height { return false }
  first = @seeds_at(label.x - margin).floor().to_int_clamped()
  last = @seeds_at(label.right() + margin).ceil().to_int_clamped()
  beside = history[min(first, history.size - 1)..min(last + 1, history.size)]
  Hand.all.all(hand => {
    beside.all(entry => @y(entry.counts.of(hand)) > label.y + margin)
      or beside.all(entry => @y(entry.counts.of(hand)) < label.y - ascent - margin)
  })
}

fn Axes.seeds_at(self, x: F64) -> F64 { (max(x, 0.0) / width).powi(2) * F64(@length) }

// The places where a plateau's count might be written, from the best to the worst. They're above
// the upper line or below the lower one: along the plateau, then just before it, and then farther
// off.
fn Axes.places_for(self, plateau: Plateau, hand: Hand) -> List<Label> {
  count = plateau.counts.of(hand)
  is_upper = count * 2 > plateau.counts.clockwise + plateau.counts.counterclockwise
  start = min(@x(plateau.start), width - label_spacing)
  steps = ((@x(plateau.start + plateau.length - 1) - start) / 2.0).to_int_clamped()
  var places = List<Label>()
  for gap in [4.0, 7.0, 10.0] {
    y = @y(count) + if is_upper { -gap } else { ascent + gap - 1.0 }
    for step in 0..=steps {
      places.push(Label { hand, count, x: start + F64(step) * 2.0, y })
    }

    for step in 1..=5 {
      places.push(Label { hand, count, x: start - F64(step) * 2.0, y })
    }
  }

  places
}

// Each count that held is written once, unless there's no room for it.
pub fn Axes.labels(self, history: [Entry]) -> List<Label> {
  var labels = List<Label>()
  for plateau in plateaus(history) {
    for hand in Hand.all {
      if labels.last_where(label => label.hand == hand)?.count == plateau.counts.of(hand) {
        continue
      }

      found = @places_for(plateau, hand).first_where(
        label => not labels.any(other => other.crowds(label)) and @has_room_for(label, history)
      )
      if found is some(label) { labels.push(label) }
    }
  }

  labels
}
