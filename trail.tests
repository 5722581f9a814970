// The trail after updates that come a second apart, with the pointer at each of these places.
fn trail_through(first_second: Int, xs: [F64]) -> Trail? {
  var trail: Trail? = none
  for index, x in xs {
    now = (first_second + index) * 1s
    pointing = Pointing { at: Point { x, y: 0.0 }, moved_ms: now.ms() }
    trail = Trail.after(trail, pointing, Timing { sent: now, heard: now, plays: now }, Options {})
  }

  trail
}

test "a trail keeps nothing of the steps that have ended" {
  expect trail_through(0, [1.0, 2.0, 3.0, 4.0]) == trail_through(2, [3.0, 4.0])
}
