import ./geometry { Point }

fn view_at(x: F64) -> View {
  View { center: Point { x, y: 0.0 }, width: 800.0, height: 600.0 }
}

test "a ride keeps nothing of the steps that have ended" {
  var long = Ride.new(view_at(0.0)), short = Ride.new(view_at(9.0))
  for n in 1..=10 {
    to = Destination {
      view: view_at(F64(min(n, 9))),
      head: "ann",
      plays: n * 1s,
      is_confirmed: true,
    }

    long.steer(to, n * 1s, Options {})
    if n == 10 { short.steer(to, n * 1s, Options {}) }
  }

  expect long == short
}
