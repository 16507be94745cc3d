expect way(350 * degree, 10 * degree) == 20 * degree
expect way(10 * degree, 350 * degree) == -20 * degree
expect opposite(270 * degree) == 90 * degree
expect spot_at(-tau / 4.0) == 270 * degree

test "a spot's direction leads back to that spot" (spot: Spot) {
  expect spot_at(outward(spot).angle()) == spot
}
