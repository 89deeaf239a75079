// What part of the picture the stage shows, and where the pointer is in it.
import extra/gestures { Motion, Placement, Pointers }
import ./doubles
import ./focus { Focus, LeftRing, focus_at }
import ./framing { Framing }
import ./state

const main_button = 0

// A key moves the pointer by this many pixels, which is less than the width of an outer seed.
const key_step = 6.0

type Source = mouse | finger | keys
type Spot = on_stage(x: F64, y: F64) | on_ring(LeftRing)
data Pointer { spot: Spot, source: Source }

fn pointer_of(event: PointerEvent) -> Pointer {
  Pointer { spot: :on_stage(event.x, event.y), source: if event.touch { :finger } else { :mouse } }
}

var size = (1.0, 1.0)
var zoom = Placement {}
var presses = Pointers()
var is_pinching = false
var pointer: Pointer? = none

pub live framing = Framing { width: @size.0, height: @size.1, span: state.world.span, zoom: @zoom }

pub live focus = match @pointer?.spot {
  some(:on_stage(x, y)) => focus_at(state.world.garden, @framing.point_under(x, y))
  some(:on_ring(ring)) => ring.focus_in(state.world.garden)
  none => Focus.nothing
}

live pointer_on_stage: (F64, F64)? = match @pointer?.spot {
  some(:on_stage(x, y)) => (x, y)
  some(:on_ring(ring)) => {
    (x, y) = ring.place_in(state.world.garden)
    @framing.on_stage(x, y)
  }
  none => none
}

// The keys have no cursor, so the page has to draw a mark for them.
pub live keys_mark = if @pointer?.source == :keys { @pointer_on_stage } else { none }

// A mouse takes its ring away with it, but a finger or the keys leave theirs behind.
pub live has_lasting_ring = @focus is :probe(_, _) and @pointer?.source != :mouse

// As soon as there's such a ring, it's moved from the stage to the plot. That may be when the keys
// have been pointing beside the seeds, and the head grows to meet them.
task leave_ring {
  run while @has_lasting_ring and @pointer is some(at) and at.spot is :on_stage(x, y)

  ring = LeftRing { place: @framing.in_plot(x, y), radius: @focus.ring_in(state.world.garden) }
  @pointer = Pointer { spot: :on_ring(ring), source: at.source }
}

pub fn resize(width: F64, height: F64) { @size = (width, height) }

pub fn press(event: PointerEvent) {
  doubles.note_press(event, :picture)
  if event.button == main_button { @presses.press(event) }

  // A pinch lasts until its last finger is lifted.
  @is_pinching = @presses.count() > 1
}

pub fn cancel(event: PointerEvent) { @presses.cancel(event) }

pub fn move(event: PointerEvent) {
  if @presses.move(event) is some(motion) {
    @zoom = @framing.zoom_after(motion)
    if not (@is_pinching and @has_lasting_ring) { @pointer = none }
  } else if not event.touch {
    @pointer = pointer_of(event)
  }
}

pub fn turn_wheel(event: PointerEvent) {
  event.prevent_default()
  @zoom = @framing.zoom_after(gestures.wheel(event, always_zooms: true))
}

fn middle() -> (F64, F64) { (@size.0 / 2.0, @size.1 / 2.0) }

// Moves the pointer a step. At the edge of the stage, it pushes the picture along instead.
pub fn nudge(across: F64, down: F64) {
  from = @pointer_on_stage else middle()
  (wanted_x, wanted_y) = (from.0 + across * key_step, from.1 + down * key_step)
  (x, y) = (wanted_x.clamp(0.0, @size.0), wanted_y.clamp(0.0, @size.1))
  @zoom = @framing.zoom_after(Motion { x, y, dx: x - wanted_x, dy: y - wanted_y })
  @pointer = Pointer { spot: :on_stage(x, y), source: :keys }
}

pub fn stop_pointing() { @pointer = none }

// Zooms about the place that the keys are pointing at, or else the middle of the stage.
pub fn zoom_by(scale: F64) {
  (x, y) = @keys_mark else middle()
  @zoom = @framing.zoom_after(Motion { x, y, scale })
}

pub fn show_all() { @zoom = Placement {} }

// Only a mouse's own pointer goes with it. It may not even have moved, if the hint grew under it.
pub fn leave(event: PointerEvent) {
  if not event.touch and @pointer?.source == :mouse { @pointer = none }
}

pub fn lift(event: PointerEvent) {
  is_tap = @presses.lift(event)
  if not is_tap or doubles.is_stray { return }
  @pointer = pointer_of(event)

  // A finger leaves nothing behind but a ring.
  if wedge_at_pointer() or (event.touch and not @has_lasting_ring) { @pointer = none }
}

// Returns false if no pebble is on offer there.
pub fn wedge_at_pointer() -> Bool {
  :offer(pebble) = @focus else return false
  state.wedge(pebble.at)
  true
}
