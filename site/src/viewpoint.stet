// What part of the picture the stage shows.
import extra/gestures { Motion, Placement }
import ./framing { Framing }
import ./state

var size = (1.0, 1.0)
var zoom = Placement {}

pub live framing = Framing { width: @size.0, height: @size.1, span: state.world.span, zoom: @zoom }

pub fn resize(width: F64, height: F64) { @size = (width, height) }
pub fn follow(motion: Motion) { @zoom = @framing.zoom_after(motion) }
pub fn show_all() { @zoom = Placement {} }
