// Lays out a graph of the counts over the life of a head. Both axes go by square roots, so that the
// early counts have room too.
import ./contacts { Hand }
import ./findings { plateaus }
import ./garden { Entry }

pub const width = 340.0
pub const height = 130.0

const headroom = 16.0
const label_spacing = 22.0

// `length` and `top` are the values at the ends of the axes.
pub data Axes { length: Int, top: Int }

pub fn Axes.fitting(diary: [Entry], seeds_left: Int) -> Axes {
  var top = 36
  for entry in diary {
    top = max(top, max(entry.counts.clockwise, entry.counts.counterclockwise))
  }

  Axes { length: diary.size - 1 + seeds_left, top }
}

fn Axes.x(self, index: Int) -> F64 { (F64(index) / F64(@length)).sqrt() * width }

fn Axes.y(self, count: Int) -> F64 {
  height - (F64(count) / F64(@top)).sqrt() * (height - headroom)
}

// The corners of one count's line, as SVG writes them.
pub fn Axes.line(self, diary: [Entry], hand: Hand) -> Text {
  counts = diary.map(entry => entry.counts.of(hand))
  var corners = List<Text>()
  for index, count in counts {
    if counts.get(index - 1) == count and counts.get(index + 1) == count { continue }
    corners.push("{@x(index).to_fixed(1)},{@y(count).to_fixed(1)}")
  }

  corners.join(" ")
}

pub data Label { count: Int, x: F64, y: F64 }

fn Label.crowds(self, other: Label) -> Bool { (@x - other.x).hypot(@y - other.y) < label_spacing }

// Each count that held is written once, above the upper line or below the lower one.
pub fn Axes.labels(self, diary: [Entry], hand: Hand) -> List<Label> {
  var labels = List<Label>()
  for plateau in plateaus(diary) {
    (count, x) = (plateau.counts.of(hand), min(@x(plateau.start), width - label_spacing))
    is_upper = count * 2 > plateau.counts.clockwise + plateau.counts.counterclockwise
    label = Label { count, x, y: @y(count) + if is_upper { -4.0 } else { 13.0 } }
    if labels.last()?.count != count and not labels.any(other => other.crowds(label)) {
      labels.push(label)
    }
  }

  labels
}
