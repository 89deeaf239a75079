// Lays out a graph of the counts over the life of an ending. Both axes go by square roots, so that
// the early counts have room too.
import ./contacts { Hand }
import ./findings { plateaus }
import ./garden { Entry, Garden }

pub const width = 340.0
pub const height = 130.0

const headroom = 16.0
const label_spacing = 22.0
const room_for_last_tick = 75.0

// The diary without its pebbles, so that each entry's position is its number of seeds. The axes go
// by diaries like this one.
pub fn by_seeds(garden: Garden) -> List<Entry> {
  var entries = List<Entry>()
  for index, disc in garden.head.discs {
    if disc.kind != :pebble { entries.push(garden.diary[index]) }
  }

  entries
}

// `length` and `top` are the values at the ends of the axes.
pub data Axes { length: Int, top: Int }

pub fn Axes.fitting(entries: [Entry], seeds: Int) -> Axes {
  var top = 36
  for entry in entries {
    top = max(top, max(entry.counts.clockwise, entry.counts.counterclockwise))
  }

  Axes { length: seeds, top }
}

pub fn Axes.x(self, seeds: Int) -> F64 { (F64(seeds) / F64(@length)).sqrt() * width }

// The numbers on the scale of seeds, before the packet's count at its end.
pub fn Axes.ticks(self) -> List<Int> {
  [0, 100, 400, 900].filter(seeds => @x(seeds) < width - room_for_last_tick)
}

fn Axes.y(self, count: Int) -> F64 {
  height - (F64(count) / F64(@top)).sqrt() * (height - headroom)
}

// The corners of one count's line, as SVG writes them.
pub fn Axes.line(self, diary: [Entry], hand: Hand) -> Text {
  counts = diary.map(entry => entry.counts.of(hand))
  var corners = List<Text>()
  for index, count in counts {
    if counts.get(index - 1) == count and counts.get(index + 1) == count { continue }
    corners.push("{@x(index).to_fixed(1)},{@y(count).to_fixed(1)}")
  }

  corners.join(" ")
}

pub data Label { count: Int, x: F64, y: F64 }

fn Label.crowds(self, other: Label) -> Bool { (@x - other.x).hypot(@y - other.y) < label_spacing }

// Each count that held is written once, above the upper line or below the lower one.
pub fn Axes.labels(self, diary: [Entry], hand: Hand) -> List<Label> {
  var labels = List<Label>()
  for plateau in plateaus(diary) {
    (count, x) = (plateau.counts.of(hand), min(@x(plateau.start), width - label_spacing))
    is_upper = count * 2 > plateau.counts.clockwise + plateau.counts.counterclockwise
    label = Label { count, x, y: @y(count) + if is_upper { -4.0 } else { 13.0 } }
    if labels.last()?.count != count and not labels.any(other => other.crowds(label)) {
      labels.push(label)
    }
  }

  labels
}
