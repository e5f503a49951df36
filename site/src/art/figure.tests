test "the portrait has a place of its own for each stitch of each side" (side: Side) {
  places = stitch_places(side)
  expect places.size == 50
  expect places.all(place => places.count(other => (other - place).length() < 4.0) == 1)
}
