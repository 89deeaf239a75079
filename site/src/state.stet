// What the page knows, and all the ways to change it.
import ./world { World }

pub var world = World(:sunflower)

task keep_time {
  var last_frame = await Window.next_frame()
  loop {
    now = await Window.next_frame()

    // A hidden tab gets no frames, so the gap is limited.
    @world.step(min(now - last_frame, 50.0) / 1000.0)
    last_frame = now
  }
}
