// The claims about the allowance for rounding go by these sizes.
test "no seed's radius is under 150, and a full-grown sunflower's is over 260,000" {
  for packet in Packet.all { expect packet.smallest_after(0, 1.0, smallest_size) >= 150 }
  expect Packet.sunflower.radius(Packet.sunflower.count - 1, 1.0) > 260_000
}

test "a seed's number is a whole one that the packet has" {
  for (typed, seeds) in [("0", 0), (" 42 ", 42), ("1600", 1600), ("1,600", 1600)] {
    expect Packet.sunflower.read_seeds(typed) == Size(seeds)
  }

  for typed in ["", " ", "1601", "-1", "2.5", "2,5", "1e3", "1 2", "99999999999999999999"] {
    expect Packet.sunflower.read_seeds(typed) is none
  }
}
