import ./helpers/heads { grown, sunflower }

test "between two plateaus, a seed is painted for each spiral that's gained" {
  garden = sunflower(300)

  // The counts go from 21 and 13 to 21 and 34.
  outer = List
    .filled_by(301, index => index)
    .filter(index => garden.spirals.junctions[index].height > garden.diary[150].rim)
  expect outer.filter_map(index => Lens.flower.paint_at(garden, index))
    == List.filled(21, Paint.split)
  expect outer.filter_map(index => Lens.counterclockwise.paint_at(garden, index)).size == 21
  expect outer.filter_map(index => Lens.clockwise.paint_at(garden, index)).is_empty()
}

test "a seed that splits one way and merges the other shows both, whichever way is which" {
  garden = grown(:wild, 160)
  expect Lens.all.filter_map(lens => lens.paint_at(garden, 33)) == [:both, :both, :merge, :split]
  expect Lens.all.filter_map(lens => lens.paint_at(garden, 101)) == [:both, :both, :split, :merge]
}

test "a seed's paint says how the counts differ on rings just inside and outside its middle" {
  set_time_limit(2m)
  garden = grown(:wild, 500)
  for index, disc in garden.head.discs {
    inside = garden.spirals.counts_at(disc.height() - 0.001)
    outside = garden.spirals.counts_at(disc.height() + 0.001)
    is_buried = disc.height() <= garden.latest().rim
    for lens in Lens.all {
      steps =
        Hand.all.filter(hand => lens.shows(hand)).map(hand => outside.of(hand) - inside.of(hand))
      paint = lens.paint_at(garden, index)
      expect (paint is some(:split | :both)) == (is_buried and steps.any(step => step > 0))
      expect (paint is some(:merge | :both)) == (is_buried and steps.any(step => step < 0))
    }
  }
}
