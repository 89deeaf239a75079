// What the page knows, and all the ways to change it.
import ./disc { Point }
import ./lens { Lens }
import ./packets { Packet, Percent }
import ./world { Pace, World }

pub var world = World(:sunflower)
pub var chosen_lens = Lens.flower

task keep_time {
  var last_frame = await Window.next_frame()
  loop {
    now = await Window.next_frame()

    // A hidden tab gets no frames, so the gap is limited.
    @world.step(min(now - last_frame, 50.0) / 1000.0)
    last_frame = now
  }
}

pub fn open_packet(packet: Packet) { @world = World(packet) }
pub fn set_lens(choice: Lens) { @chosen_lens = choice }
pub fn set_held(is_held: Bool) { @world.is_held = is_held }
pub fn set_pace(pace: Pace) { @world.pace = pace }
pub fn set_seed_size(size: Percent) { @world.set_seed_size(size) }
pub fn wedge(goal: Point) { @world.wedge(goal) }
pub fn go_to(seeds: Size) { @world.go_to(seeds) }

pub fn go_back_one() {
  placed = @world.garden.head.seeds_placed()
  if placed > 0 { @world.go_to(placed - 1) }
}

pub fn sow_one() {
  @world.pace = :pause
  @world.sow()
}
