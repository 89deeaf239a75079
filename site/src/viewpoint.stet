// What part of the picture the stage shows, and where the pointer is in it.
import extra/gestures { Motion, Placement, Pointers }
import ./focus { Focus, focus_at }
import ./framing { Framing }
import ./state

const main_button = 0

var size = (1.0, 1.0)
var zoom = Placement {}
var presses = Pointers()
var pointer: (F64, F64)? = none

pub live framing = Framing { width: @size.0, height: @size.1, span: state.world.span, zoom: @zoom }

pub live focus = match @pointer {
  some((x, y)) => focus_at(state.world.garden, @framing.point_under(x, y))
  none => Focus.nothing
}

pub fn resize(width: F64, height: F64) { @size = (width, height) }

pub fn press(event: PointerEvent) {
  if event.button == main_button { @presses.press(event) }
}

pub fn cancel(event: PointerEvent) { @presses.cancel(event) }

pub fn move(event: PointerEvent) {
  if @presses.move(event) is some(motion) {
    (@zoom, @pointer) = (@framing.zoom_after(motion), none)
  } else {
    @pointer = (event.x, event.y)
  }
}

pub fn turn_wheel(event: PointerEvent) {
  event.prevent_default()
  @zoom = @framing.zoom_after(gestures.wheel(event, always_zooms: true))
}

// Zooms about the middle of the stage.
pub fn zoom_by(scale: F64) {
  @zoom = @framing.zoom_after(Motion { x: @size.0 / 2.0, y: @size.1 / 2.0, scale })
}

pub fn show_all() { @zoom = Placement {} }

// A finger can't hover, so what it tapped stays in focus after it's lifted.
pub fn leave(event: PointerEvent) {
  if not event.touch { @pointer = none }
}

pub fn lift(event: PointerEvent) {
  is_tap = @presses.lift(event)
  if not is_tap { return }
  @pointer = (event.x, event.y)
  if @focus is :offer(pebble) {
    state.wedge(pebble.at)
    @pointer = none
  }
}
