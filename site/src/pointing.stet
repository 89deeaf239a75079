// Where the mouse, a finger or the keys are pointing. There's one pointer, which the three share.
import extra/gestures { Motion }
import ./focus { Focus, focus_at }
import ./pinned_ring { PinnedRing }
import ./state
import ./viewpoint

// A key moves the pointer by this many pixels, which is less than the width of an outer seed.
const key_step = 6.0

type Source = mouse | finger | keys
type Spot = on_stage(x: F64, y: F64) | pinned(PinnedRing)
data Pointer { spot: Spot, source: Source }

var pointer: Pointer? = none

pub live focus = match @pointer?.spot {
  some(:on_stage(x, y)) => focus_at(state.world.garden, viewpoint.framing.point_under(x, y))
  some(:pinned(ring)) => ring.focus_in(state.world.garden)
  none => Focus.nothing
}

live place_on_stage: (F64, F64)? = match @pointer?.spot {
  some(:on_stage(x, y)) => (x, y)
  some(:pinned(ring)) => {
    (x, y) = ring.place_in(state.world.garden)
    viewpoint.framing.on_stage(x, y)
  }
  none => none
}

// The keys have no cursor, so the page has to draw a mark for them.
pub live keys_mark = if @pointer?.source == :keys { @place_on_stage } else { none }

// A mouse takes its ring away with it, but a finger or the keys pin theirs to the plot.
pub live has_pinned_ring = @focus is :probe(_, _) and @pointer?.source != :mouse

// A handler couldn't do this, since the keys may point beside the seeds, and the head then grow to
// meet them.
task pin_ring {
  run while @has_pinned_ring and @pointer is some(at) and at.spot is :on_stage(x, y)

  ring = PinnedRing {
    place: viewpoint.framing.in_plot(x, y),
    radius: @focus.ring_in(state.world.garden),
  }

  @pointer = Pointer { spot: :pinned(ring), source: at.source }
}

pub fn point_at(event: PointerEvent) {
  @pointer = Pointer {
    spot: :on_stage(event.x, event.y),
    source: if event.touch { :finger } else { :mouse },
  }
}

// Moves the pointer a step. At the edge of the stage, it pushes the picture along instead.
pub fn nudge(across: F64, down: F64) {
  stage = viewpoint.framing
  from = @place_on_stage else stage.middle()
  (wanted_x, wanted_y) = (from.0 + across * key_step, from.1 + down * key_step)
  (x, y) = (wanted_x.clamp(0.0, stage.width), wanted_y.clamp(0.0, stage.height))
  viewpoint.follow(Motion { x, y, dx: x - wanted_x, dy: y - wanted_y })
  @pointer = Pointer { spot: :on_stage(x, y), source: :keys }
}

// Removes the pointer, with any ring or mark that it has.
pub fn clear() { @pointer = none }

pub fn clear_if_mouse() {
  if @pointer?.source == :mouse { clear() }
}

// Returns false if no pebble is on offer at the pointer.
pub fn wedge_offered_pebble() -> Bool {
  :offer(pebble) = @focus else return false
  state.wedge(pebble.at)
  true
}
