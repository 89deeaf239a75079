// What part of the picture the stage shows, and where the pointer is in it.
import extra/gestures { Motion, Placement, Pointers }
import ./doubles
import ./focus { Focus, focus_at }
import ./framing { Framing }
import ./state

const main_button = 0

// A key moves the pointer by this many pixels, which is less than the width of an outer seed.
const key_step = 6.0

pub type Source = mouse | finger | keys

// A place on the stage. If the keys put it there, the page has to draw a mark for it.
pub data Pointer { x: F64, y: F64, source: Source }

fn pointer_of(event: PointerEvent) -> Pointer {
  Pointer { x: event.x, y: event.y, source: if event.touch { :finger } else { :mouse } }
}

var size = (1.0, 1.0)
var zoom = Placement {}
var presses = Pointers()
pub var pointer: Pointer? = none

pub live framing = Framing { width: @size.0, height: @size.1, span: state.world.span, zoom: @zoom }

pub live focus = match @pointer {
  some(at) => focus_at(state.world.garden, @framing.point_under(at.x, at.y))
  none => Focus.nothing
}

// A mouse takes its ring away with it, but a finger or the keys leave theirs behind.
pub live has_lasting_ring = @focus is :probe(_, _) and @pointer?.source != :mouse

pub fn resize(width: F64, height: F64) { @size = (width, height) }

pub fn press(event: PointerEvent) {
  doubles.note_press(event, :picture)
  if event.button == main_button { @presses.press(event) }
}

pub fn cancel(event: PointerEvent) { @presses.cancel(event) }

pub fn move(event: PointerEvent) {
  if @presses.move(event) is some(motion) {
    (@zoom, @pointer) = (@framing.zoom_after(motion), none)
  } else {
    @pointer = pointer_of(event)
  }
}

pub fn turn_wheel(event: PointerEvent) {
  event.prevent_default()
  @zoom = @framing.zoom_after(gestures.wheel(event, always_zooms: true))
}

fn middle() -> Pointer {
  Pointer { x: @size.0 / 2.0, y: @size.1 / 2.0, source: :keys }
}

// Moves the pointer a step. At the edge of the stage, it pushes the picture along instead.
pub fn nudge(across: F64, down: F64) {
  from = @pointer else middle()
  (wanted_x, wanted_y) = (from.x + across * key_step, from.y + down * key_step)
  (x, y) = (wanted_x.clamp(0.0, @size.0), wanted_y.clamp(0.0, @size.1))
  @zoom = @framing.zoom_after(Motion { x, y, dx: x - wanted_x, dy: y - wanted_y })
  @pointer = Pointer { x, y, source: :keys }
}

pub fn stop_pointing() { @pointer = none }

// Zooms about the place that the keys are pointing at, or else the middle of the stage.
pub fn zoom_by(scale: F64) {
  about = if @pointer is some(at) and at.source == :keys { at } else { middle() }
  @zoom = @framing.zoom_after(Motion { x: about.x, y: about.y, scale })
}

pub fn show_all() { @zoom = Placement {} }

// Only a mouse's own pointer goes with it. It may not even have moved, if the hint grew under it.
pub fn leave(event: PointerEvent) {
  if not event.touch and @pointer?.source == :mouse { @pointer = none }
}

pub fn lift(event: PointerEvent) {
  is_tap = @presses.lift(event)
  if not is_tap or doubles.is_stray { return }
  @pointer = pointer_of(event)
  if wedge_at_pointer() { @pointer = none }
}

// Returns false if no pebble is on offer there.
pub fn wedge_at_pointer() -> Bool {
  :offer(pebble) = @focus else return false
  state.wedge(pebble.at)
  true
}
