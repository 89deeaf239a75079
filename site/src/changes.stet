// Finds what a class did to a head, beyond letting it grow.
import ./garden { Garden }
import ./packets { Percent }

// A pebble, or a seed whose setting differs from the one before it.
pub type Act = pebble | resize(Percent)

// `after` counts the seeds that came before it.
pub data Change { act: Act, after: Int }

pub fn changes_in(garden: Garden) -> List<Change> {
  // So the list calls an ending "left alone" just when it would be discarded unasked.
  claim result.is_empty() == not garden.is_experiment()

  var changes = List<Change>(), seeds = 0, setting: Percent = 100
  for index, disc in garden.head.discs {
    invariant if changes.is_empty() { setting == 100 }
    invariant changes.is_empty() == every earlier, laid in garden.head.discs[..index] {
      laid.kind != :pebble and (laid.kind != :seed or garden.diary[earlier].wanted == 100)
    }

    if disc.kind == :pebble { changes.push(Change { act: :pebble, after: seeds }) }
    if disc.kind != :seed { continue }
    wanted = garden.diary[index].wanted
    if wanted != setting { changes.push(Change { act: :resize(wanted), after: seeds }) }
    (seeds, setting) = (seeds + 1, wanted)
  }

  changes
}

pub fn last_change(garden: Garden) -> Text {
  Change { act, after } = changes_in(garden).last() else return "left alone"
  match act {
    :pebble => "pebble after {after.with_commas()}"
    :resize(size) => "{size}% after {after.with_commas()}"
  }
}
