// Suggests what to try next.
import ./focus { Focus }
import ./world { World }

pub fn hint(world: World, focus: Focus) -> Text {
  head = world.garden.head
  if focus is :probe(_, _) {
    return "Each line joins seeds that touch. The counts are the rows that cross the ring."
  }

  if head.seeds_left == 0 {
    return "The packet is empty. Go back and change something, or try another packet."
  }

  if focus is :offer(_) {
    if world.refuses_changes() { return "Remove an ending before you put a pebble here." }
    return "Click, or press Shift+W, to put a pebble here."
  }

  if world.pace == :pause {
    if world.move_ahead()?.kind == :pebble {
      return "The dashed circle is the pebble that comes next."
    }

    return "The small dashed circle is the innermost place with room for one more seed."
  }

  hint_after(head.seeds_placed())
}

table hint_after(seeds: Int) -> Str {
  0..=59     => "Each seed drops into the lowest notch it can find."
  60..=259   => "Rows of touching seeds wind both ways. Point at a seed to trace them."
  260..=559  => "As the head outgrows its seeds, rows split. Shrink the seeds to bring that on."
  560..=899  => "Try swelling the seeds all the way, and watch rows merge."
  900..=1249 => "Click beside the seeds to wedge in a pebble. Will the pattern heal?"
  else       => "Zoom in. The very first seeds are still there, at the center."
}
