test "between two plateaus, a seed is painted for each spiral that's gained" {
  var garden = Garden(:sunflower)
  for _ in 0..300 { garden.sow(100) }

  // The counts go from 21 and 13 to 21 and 34.
  outer = List
    .filled_by(301, index => index)
    .filter(index => garden.spirals.junctions[index].height > garden.diary[150].rim)
  expect outer.filter_map(index => Lens.flower.change_at(garden, index))
    == List.filled(21, Change.split)
  expect outer.filter_map(index => Lens.counterclockwise.change_at(garden, index)).size == 21
  expect outer.filter_map(index => Lens.clockwise.change_at(garden, index)).is_empty()
}
