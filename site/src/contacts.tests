import ./helpers/heads { disc_at }

// These seeds are above the center, where a clock's hand moves to the right.
const left = disc_at(-300, -5000)
const right = disc_at(300, -5000)
const top = disc_at(0, -5400)

test "a seed in a notch continues one spiral each way" {
  expect contacts_under([right, left, top], 2) == [
    Contact { inner: 1, outer: 2, hand: :clockwise },
    Contact { inner: 0, outer: 2, hand: :counterclockwise },
  ]
}

test "a near miss isn't a contact" {
  expect contacts_under([right, left, disc_at(0, -5415)], 2) == []
}

test "seeds with a radius of 250 touch across a gap of 9, and no more" {
  expect touches(top, disc_at(0, -5909))
  expect not touches(top, disc_at(0, -5910))
}

test "level seeds are joined from the older, and a step straight outward is counterclockwise" {
  (west, east) = (disc_at(-250, -5000), disc_at(250, -5000))
  expect contacts_under([west, east], 1) == [Contact { inner: 0, outer: 1, hand: :clockwise }]
  expect contacts_under([east, west], 1)
    == [Contact { inner: 0, outer: 1, hand: :counterclockwise }]
  expect contacts_under([top, disc_at(0, -5900)], 1)
    == [Contact { inner: 0, outer: 1, hand: :counterclockwise }]
}

test "no spiral runs through a pebble" {
  expect contacts_under([disc_at(300, -5000, kind: :pebble), left, top], 2)
    == [Contact { inner: 1, outer: 2, hand: :clockwise }]
  expect contacts_under([right, left, disc_at(0, -5400, kind: :pebble)], 2) == []
}

test "a contact runs outward, even if the outer seed was laid first" {
  expect contacts_under([top, left], 1) == [Contact { inner: 1, outer: 0, hand: :clockwise }]
}

test "a seed that touches three rests on the outer two" {
  discs = [disc_at(0, -4900), disc_at(-480, -5260), disc_at(480, -5260), top]
  expect contacts_under(discs, 3).map(contact => contact.inner) == [1, 2]
}
