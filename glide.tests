import ./geometry { Point, View }

type Millis = Int where 0 <= it <= 300
type Move { x: i8, after: Millis, takes: Millis }

fn at_x(x: F64) -> Point { Point { x, y: 0.0 } }

test "a step eases in and out, and ends exactly at its target" {
  var glide = Glide.resting_at(at_x(0.0))
  glide.head_for(at_x(80.0), 1s, 4s)
  expect [0s, 1s, 2s, 3s, 4s, 5s].map(now => glide.at(now).x) == [0.0, 0.0, 10.0, 40.0, 70.0, 80.0]
  expect not glide.is_settled(4999ms) and glide.is_settled(5s)
}

test "evenly spaced steps give a constant speed" {
  var glide = Glide.resting_at(at_x(0.0))
  for n in 0..20 { glide.head_for(at_x(F64(n + 1) * 100.0), n * 100ms, 200ms) }
  for ms in 100..2000 { expect (glide.at(ms * 1ms).x - F64(ms - 50)).abs() < 1e-9 }
}

test "the point that a zoom is aimed at stays still" {
  var glide = Glide.resting_at(View { center: at_x(400.0), width: 800.0, height: 800.0 })
  glide.head_for(View { center: at_x(50.0), width: 100.0, height: 100.0 }, 0s, 100ms)
  for ms in 0..=100 { expect glide.at(ms * 1ms).left().abs() < 1e-9 }
}

// The plain version adds up each step's displacement, and never forgets one.
test "it's the sum of its steps, which never jumps or overshoots" (moves: List<Move>) {
  var glide = Glide.resting_at(at_x(0.0)), now = 0s, low = 0.0, high = 0.0
  var plain = List<(F64, Duration, Duration)>()
  for move in moves {
    x = F64(move.x)
    before = glide.at(now)
    takes = (move.takes + 1) * 1ms
    plain.push((x - glide.target().x, now, max(now + takes, plain.last()?.2 else 0s)))
    glide.forget_before(now)
    glide.head_for(at_x(x), now, takes)
    expect (glide.at(now).x - before.x).abs() < 1e-9

    now += move.after * 1ms
    low = min(low, x)
    high = max(high, x)
    expect low - 1e-9 <= glide.at(now).x <= high + 1e-9

    var sum = 0.0
    for (distance, starts, ends) in plain {
      t = min(F64((now - starts).ms()) / F64((ends - starts).ms()), 1.0)
      sum += distance * if t < 0.5 { 2.0 * t * t } else { 4.0 * t - 2.0 * t * t - 1.0 }
    }

    expect (glide.at(now).x - sum).abs() < 1e-9
  }
}

test "a step that's asked to start before the last one waits for it" {
  var glide = Glide.resting_at(at_x(0.0))
  glide.head_for(at_x(80.0), 100ms, 200ms)
  glide.head_for(at_x(160.0), 0s, 500ms)
  expect [100ms, 200ms, 300ms, 500ms].map(now => glide.at(now).x) == [0.0, 50.0, 120.0, 160.0]
}

test "steps that have ended don't pile up" {
  var glide = Glide.resting_at(at_x(0.0))
  for n in 0..1000 {
    glide.forget_before(n * 100ms)
    glide.head_for(at_x(F64(n)), n * 100ms, 200ms)
  }

  expect glide.steps.size == 2
}

test "steps that all come at once don't pile up" {
  var glide = Glide.resting_at(at_x(0.0))
  for n in 1..=1000 { glide.head_for(at_x(F64(n)), 0s, 200ms) }
  expect glide.steps.size == 1 and glide.at(100ms).x == 500.0
}
