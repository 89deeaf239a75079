// What part of the picture the stage shows, and where the pointer is in it.
import ./focus { Focus, focus_at }
import ./framing { Framing }
import ./state

var size = (1.0, 1.0)
var pointer: (F64, F64)? = none

pub live framing = Framing { width: @size.0, height: @size.1, span: state.world.span }

pub live focus = match @pointer {
  some((x, y)) => focus_at(state.world.garden, @framing.point_under(x, y))
  none => Focus.nothing
}

pub fn resize(width: F64, height: F64) { @size = (width, height) }

pub fn move(event: PointerEvent) { @pointer = (event.x, event.y) }

// A finger can't hover, so what it tapped stays in focus after it's lifted.
pub fn leave(event: PointerEvent) {
  if not event.touch { @pointer = none }
}

pub fn tap(event: PointerEvent) {
  @pointer = (event.x, event.y)
  if @focus is :offer(pebble) {
    state.wedge(pebble.at)
    @pointer = none
  }
}
