// What can be learned from a head that has grown. Nothing here affects where a seed goes.
import ./disc { Disc }
import ./garden { Entry }
import ./spirals { Pair }

// A stretch of entries over which the counts didn't change.
pub data Plateau { counts: Pair, start: Int, length: Int }

// The counts that lasted for over half a lap of the rim, which has a seed for each spiral.
pub fn plateaus(entries: [Entry]) -> List<Plateau> {
  var runs = List<Plateau>()
  for index, entry in entries {
    if runs.last()?.counts == entry.counts {
      runs[runs.size - 1].length += 1
    } else {
      runs.push(Plateau { counts: entry.counts, start: index, length: 1 })
    }
  }

  runs.filter(run => {
    Pair { clockwise, counterclockwise } = run.counts
    min(clockwise, counterclockwise) > 0 and run.length * 2 > clockwise + counterclockwise
  })
}

// In each sequence, a number is the sum of the two before it.
pub table Sequence | label: Str                   | first: Int | second: Int {
  fibonacci        | "Fibonacci numbers"          | 1          | 2
  doubled          | "Fibonacci numbers, doubled" | 2          | 4
  lucas            | "Lucas numbers"              | 1          | 3
}

// The famous sequence in which the two counts are neighbors, if there is one.
pub fn sequence_of(counts: Pair) -> Sequence? {
  fewer = min(counts.clockwise, counts.counterclockwise)
  more = max(counts.clockwise, counts.counterclockwise)
  for sequence in Sequence.all {
    var pair = (sequence.first, sequence.second)
    while pair.1 < more { pair = (pair.1, pair.0 + pair.1) }
    if pair == (fewer, more) { return sequence }
  }

  none
}

const turns_measured = 20
const most_wobble = 15.0

// The mean turn from each of the latest seeds to the next, in degrees. It's none unless they all
// turn the same way, by about that much.
pub fn steady_turn(discs: [Disc]) -> F64? {
  var latest = List<Disc>()
  for disc in reverse discs {
    if latest.size > turns_measured { break }
    if disc.kind == :seed { latest.push(disc) }
  }

  if latest.size <= turns_measured { return none }
  turns = List.filled_by(turns_measured, k => turn_between(latest[k + 1], latest[k]))
  mean = turns.sum() / F64(turns_measured)
  if turns.any(turn => (turn - mean).abs() > most_wobble) { return none }
  mean.abs()
}

fn turn_between(from: Disc, to: Disc) -> F64 {
  ((to.bearing() - from.bearing()).to_degrees() + 180.0).floor_mod(360.0) - 180.0
}
