// What the page knows, and all the ways to change it.
import widgets/toasts
import ./disc { Point }
import ./endings { Letter }
import ./lens { Lens }
import ./packets { Packet, Percent }
import ./world { Pace, World }

pub var world = World(:sunflower)
pub var chosen_lens = Lens.flower

task keep_time {
  var last_frame = await Window.next_frame()
  loop {
    now = await Window.next_frame()

    // A hidden tab gets no frames, so the gap is limited.
    @world.step(min(now - last_frame, 50.0) / 1000.0)
    last_frame = now
  }
}

pub fn open_packet(packet: Packet) { @world = World(packet) }
pub fn set_lens(choice: Lens) { @chosen_lens = choice }
pub fn set_held(is_held: Bool) { @world.is_held = is_held }
pub fn set_pace(pace: Pace) { @world.pace = pace }
pub fn go_to(seeds: Size) { @world.go_to(seeds) }
pub fn show_ending(letter: Letter) { @world.show_ending(letter) }
pub fn remove_ending(letter: Letter) { @world.remove_ending(letter) }

pub fn go_back_one() {
  placed = @world.garden.head.seeds_placed()
  if placed > 0 { @world.go_to(placed - 1) }
}

pub fn sow_one() {
  @world.pace = :pause
  @world.sow()
}

pub fn set_seed_size(size: Percent) {
  if @world.is_locked() { refuse() } else { @world.set_seed_size(size) }
}

pub fn wedge(goal: Point) {
  if @world.is_locked() { refuse() } else { @world.wedge(goal) }
}

pub fn begin_ending() {
  if @world.endings.is_full() { refuse() } else { @world.begin_ending() }
}

pub fn lift_pebble() {
  if not @world.garden.has_pebble() { return }
  if @world.endings.is_full() { refuse() } else { @world.lift_pebble() }
}

pub const no_letters_left = "Five endings is the most. Remove an ending to begin another."

const notice_time = 5s

// A drag of the slider is refused many times, and gets one notice.
action refuse() {
  skip if running

  toasts.show(no_letters_left, kind: :warning, duration: notice_time)
  await sleep(notice_time)
}
