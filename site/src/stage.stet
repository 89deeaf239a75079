// Draws the flower, and lays out all that goes over it.
import browser
import gpu
import graphics
import extra/gestures { Motion }
import extra/zoomable/buttons
import ./art/scene
import ./contacts { Hand }
import ./controls { LensPicker }
import ./framing { most_zoom }
import ./hints { hint }
import ./numbering { digits_width, labels }
import ./picture { Picture }
import ./pointing
import ./state
import ./viewpoint

var screen: HTMLCanvasElement? = none
var has_gpu: Bool? = none

// A browser may take its GPU away, as after a long sleep. The flower isn't kept there, so it lives.
task find_gpu {
  loop {
    @has_gpu = await gpu.start()
    if @has_gpu == true {
      await gpu.lost()
      @has_gpu = none
    }

    await sleep(2s)
  }
}

task draw_frames {
  run while @has_gpu == true and @screen is some(canvas)

  loop {
    _ = await Window.next_frame()
    graphics.resize_to_display(canvas)
    viewpoint.resize(F64(canvas.client_width), F64(canvas.client_height))
    scene.draw(canvas, state.world, state.chosen_lens, pointing.focus, viewpoint.framing)
  }
}

pub view Stage() {
  <div class="stage">
    <Picture on.mount={@screen = element}/>
    if state.chosen_lens.hand is some(hand) { <Numbers hand={hand}/> }
    if pointing.keys_mark is some((x, y)) {
      <div class="pointer" style.left="{x}px" style.top="{y}px"></div>
    }
    <LensPicker/>
    <p class="hint">{hint(state.world, pointing.focus)}</p>
    <buttons.Buttons
      can_zoom_in={viewpoint.framing.zoom.scale < most_zoom}
      can_zoom_out={viewpoint.framing.zoom.scale > 1.0}
      on.zoom={if value == 0.0 { viewpoint.show_all() } else { zoom_by(value) }}
    />
    if @has_gpu == false {
      <p class="alert warning">"This page needs WebGPU to draw the flower."</p>
    }
  </div>
}

// Zooms about the place that the keys are pointing at, or else the middle of the stage.
fn zoom_by(scale: F64) {
  (x, y) = pointing.keys_mark else viewpoint.framing.middle()
  viewpoint.follow(Motion { x, y, scale })
}

// It's outside the stage, so that a small screen can put it beside the picture and not over it.
pub view Legend() {
  <ul class="legend">
    <li class="splits">"A row splits or begins"</li>
    <li class="merges">"Rows merge or end"</li>
    <li class="both">"Both"</li>
    if state.chosen_lens == :contacts { <li class="grazes">"Touching, not counted"</li> }
  </ul>
}

view Numbers(hand: Hand) {
  live ring = pointing.focus.ring_in(state.world.garden)

  <svg class="numbers">
    for label in labels(state.world.garden, @ring, hand, viewpoint.framing) {
      // Its width is set, so that it fits its room whatever the device's font.
      <text
        x={label.x}
        y={label.y}
        textLength={digits_width(label.number)}
        lengthAdjust="spacingAndGlyphs"
      >
        {label.number}
      </text>
    }
  </svg>
}
