// The canvas that the flower is drawn on.
import browser
import gpu
import graphics
import ./art/scene
import ./controls { LensPicker }
import ./focus { Focus, focus_at }
import ./framing { Framing }
import ./state

var screen: HTMLCanvasElement? = none
var has_gpu: Bool? = none
var size = (1.0, 1.0)
var pointer: (F64, F64)? = none

live framing = Framing { width: @size.0, height: @size.1, span: state.world.span }

live in_focus = match @pointer {
  some((x, y)) => focus_at(state.world.garden, @framing.point_under(x, y))
  none => Focus.nothing
}

fn tap(event: PointerEvent) {
  @pointer = (event.x, event.y)
  if @in_focus is :offer(pebble) {
    state.wedge(pebble.at)
    @pointer = none
  }
}

// A browser may take its GPU away, as after a long sleep. The flower isn't kept there, so it lives.
task find_gpu {
  loop {
    @has_gpu = await gpu.start()
    if @has_gpu == true {
      await gpu.lost()
      @has_gpu = none
    }

    await sleep(2s)
  }
}

task paint {
  run while @has_gpu == true and @screen is some(canvas)

  loop {
    _ = await Window.next_frame()
    graphics.resize_to_display(canvas)
    @size = (F64(canvas.client_width), F64(canvas.client_height))
    scene.draw(canvas, state.world, state.chosen_lens, @in_focus, @framing)
  }
}

pub view Stage() {
  <div class="stage">
    <canvas
      role="img"
      aria-label="A flower head, which grows by one seed at a time"
      on.mount={@screen = element}
      on.click={tap(event)}
      on.pointermove={@pointer = (event.x, event.y)}
      on.pointerleave={if not event.touch { @pointer = none }}
    ></canvas>
    <LensPicker/>
    <ul class="legend">
      <li class="splits">"A row splits"</li>
      <li class="merges">"Rows merge"</li>
    </ul>
    if @has_gpu == false {
      <p class="alert warning">"This page needs WebGPU to draw the flower."</p>
    }
  </div>
}
