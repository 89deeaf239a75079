// The claims about the allowance for rounding go by these sizes.
test "no seed's radius is under 150, and a full-grown sunflower's is over 260,000" {
  for packet in Packet.all { expect packet.smallest_after(0, 1.0, smallest_size) >= 150 }
  expect Packet.sunflower.radius(Packet.sunflower.count - 1, 1.0) > 260_000
}
