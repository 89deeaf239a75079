import ./spirals { Pair }

test "a line has corners only where its count changes" {
  diary = List.filled(4, Entry {}) + List.filled(13, Entry { counts: Pair { clockwise: 9 } })
  axes = Axes.fitting(diary, 48)
  expect axes.line(diary, :clockwise) == "0.0,130.0 73.6,130.0 85.0,73.0 170.0,73.0"
  expect axes.line(diary, :counterclockwise) == "0.0,130.0 170.0,130.0"
}
