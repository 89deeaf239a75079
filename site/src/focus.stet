// What the pointer is asking about.
import ./disc { Disc, Point, center, distance }
import ./garden { Garden }

// Beyond the seeds, the pointer offers a pebble.
pub type Focus = nothing | offer(pebble: Disc)

pub fn focus_at(garden: Garden, point: Point) -> Focus {
  if distance(point, center) <= garden.latest().rim { return :nothing }
  :offer(garden.next_pebble(point) else return :nothing)
}
