// The sizes that are set by a finger which lands on 150%, and then does this.
fn sizes_set(signals: List<Signal>) -> List<Percent> {
  landing: List<Signal> = [:finger_down(100.0, 100.0), :slid_to(150)]
  var grip = Grip.free, sizes = List<Percent>()
  for signal in landing + signals {
    (next, size) = grip.after(signal)
    grip = next
    if size is some(found) { sizes.push(found) }
  }

  sizes
}

test "a tap sets the size as it ends, unless it's stray or it stopped the panel" {
  expect sizes_set([:moved(115.0, 100.0)]) == []
  expect sizes_set([:moved(115.0, 100.0), :released(false), :finger_gone]) == [150]
  expect sizes_set([:released(true), :finger_gone]) == []
  expect sizes_set([:panel_stopped, :released(false), :finger_gone]) == []
}

test "a drag along the track sets each size, even if it began by stopping the panel" {
  expect sizes_set([:moved(116.0, 110.0), :slid_to(160)]) == [150, 160]
  expect sizes_set([:panel_stopped, :moved(84.0, 100.0), :slid_to(140)]) == [140]
}

test "a finger that scrolls sets no size until it has gone, and then the keys can" {
  swerve = each(Signal.moved(116.0, 116.0), Signal.taken_by_browser)
  expect sizes_set([swerve, :moved(200.0, 100.0), :slid_to(190), :finger_gone, :slid_to(101)])
    == [101]
}
