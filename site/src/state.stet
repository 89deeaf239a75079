// What the page knows, and all the ways to change it.
import widgets/toasts
import ./disc { Point }
import ./endings { Letter }
import ./lens { Lens }
import ./packets { Packet, Percent }
import ./world { NoLetterLeft, Pace, World }

pub var world = World(:sunflower)
pub var chosen_lens = Lens.flower

task keep_time {
  var last_frame = await Window.next_frame()
  loop {
    now = await Window.next_frame()

    // A hidden tab gets no frames, so the gap is limited.
    @world.step(min(now - last_frame, 50.0) / 1000.0)
    last_frame = now
  }
}

pub fn open_packet(packet: Packet) { @world = World(packet) }
pub fn set_lens(choice: Lens) { @chosen_lens = choice }
pub fn set_awaiting_answer(is_awaiting: Bool) { @world.is_awaiting_answer = is_awaiting }
pub fn set_pace(pace: Pace) { @world.pace = pace }
pub fn go_to(seeds: Size) { @world.go_to(seeds) }
pub fn show_ending(letter: Letter) { @world.show_ending(letter) }
pub fn remove_ending(letter: Letter) { @world.remove_ending(letter) }

pub fn go_back_one() {
  placed = @world.garden.head.seeds_placed()
  if placed > 0 { @world.go_to(placed - 1) }
}

pub fn sow_one() {
  @world.pace = :pause
  @world.sow()
}

pub fn set_seed_size(size: Percent) {
  @world.set_seed_size(size) catch NoLetterLeft(_) { show_refusal() }
}

pub fn wedge(goal: Point) {
  @world.wedge(goal) catch NoLetterLeft(_) { show_refusal() }
}

pub fn begin_ending() {
  @world.begin_ending() catch NoLetterLeft(_) { show_refusal() }
}

pub fn lift_pebble() {
  @world.lift_pebble() catch NoLetterLeft(_) { show_refusal() }
}

pub const no_letters_left = "Five endings is the most. Remove an ending to begin another."

const notice_time = 5s

// A drag of the slider is refused many times, and gets one notice.
action show_refusal() {
  skip if running

  toasts.show(no_letters_left, kind: :warning, duration: notice_time)
  await sleep(notice_time)
}
