// The canvas that the flower is drawn on.
import browser
import gpu
import graphics
import extra/zoomable/buttons
import ./art/scene
import ./contacts { Hand }
import ./controls { LensPicker }
import ./framing { most_zoom }
import ./hints { hint }
import ./numbering { digits_width, labels }
import ./state
import ./viewpoint

var screen: HTMLCanvasElement? = none
var has_gpu: Bool? = none

// A browser may take its GPU away, as after a long sleep. The flower isn't kept there, so it lives.
task find_gpu {
  loop {
    @has_gpu = await gpu.start()
    if @has_gpu == true {
      await gpu.lost()
      @has_gpu = none
    }

    await sleep(2s)
  }
}

task paint {
  run while @has_gpu == true and @screen is some(canvas)

  loop {
    _ = await Window.next_frame()
    graphics.resize_to_display(canvas)
    viewpoint.resize(F64(canvas.client_width), F64(canvas.client_height))
    scene.draw(canvas, state.world, state.chosen_lens, viewpoint.focus, viewpoint.framing)
  }
}

pub view Stage() {
  <div class="stage">
    <Picture/>
    if state.chosen_lens.hand is some(hand) { <Numbers hand={hand}/> }
    if viewpoint.keys_mark is some((x, y)) {
      <div class="pointer" style.left="{x}px" style.top="{y}px"></div>
    }
    <LensPicker/>
    <p class="hint">{hint(state.world, viewpoint.focus)}</p>
    <buttons.Buttons
      can_zoom_in={viewpoint.framing.zoom.scale < most_zoom}
      can_zoom_out={viewpoint.framing.zoom.scale > 1.0}
      on.zoom={if value == 0.0 { viewpoint.show_all() } else { viewpoint.zoom_by(value) }}
    />
    if @has_gpu == false {
      <p class="alert warning">"This page needs WebGPU to draw the flower."</p>
    }
  </div>
}

// The button can appear right under the pointer. So a mouse that's over it hasn't left the picture,
// and a tap on the canvas is kept from ending in a click, which would land on it.
view Picture() {
  <div on.pointerleave={viewpoint.leave(event)}>
    <canvas
      role="img"
      aria-label="A flower head, which grows by one seed at a time"
      on.mount={@screen = element}
      on.pointerdown={viewpoint.press(event)}
      on.pointerup={viewpoint.lift(event)}
      on.pointercancel={viewpoint.cancel(event)}
      on.wheel={viewpoint.turn_wheel(event)}
      on.pointermove={viewpoint.move(event)}
      on.touchend={event.prevent_default()}
    ></canvas>
    if viewpoint.has_lasting_ring {
      <button class="back" on.click={viewpoint.stop_pointing()}>"Back to the rim"</button>
    }
  </div>
}

// It's outside the stage, so that a small screen can put it beside the picture and not over it.
pub view Legend() {
  <ul class="legend">
    <li class="splits">"A row splits or begins"</li>
    <li class="merges">"Rows merge or end"</li>
    <li class="both">"Both"</li>
    if state.chosen_lens == :contacts { <li class="grazes">"Touching, not counted"</li> }
  </ul>
}

view Numbers(hand: Hand) {
  live ring = viewpoint.focus.ring_in(state.world.garden)

  <svg class="numbers">
    for label in labels(state.world.garden, @ring, hand, viewpoint.framing) {
      // Its width is set, so that it fits its room whatever the device's font.
      <text
        x={label.x}
        y={label.y}
        textLength={digits_width(label.number)}
        lengthAdjust="spacingAndGlyphs"
      >
        {label.number}
      </text>
    }
  </svg>
}
