// Where to draw someone's pointer, and how faded it is. Their view's center is smoothed alike.

import ./geometry { Point }
import ./glide { Glide }
import ./options { Options }
import ./timing { Timing }
import ./updates { Pointing }

pub type Trail { path: Glide<Point>, pub readonly pointing: Pointing, moved: Duration }
  claim identical(@path.target(), @pointing.at)

pub spec fn Trail.is_at_rest(self, now: Duration) -> Bool { @path.is_settled(now) }

// Continues a trail with the pointer in a new update. With no trail, the pointer appears in place.
pub fn Trail.after(
  previous: Trail?,
  pointing: Pointing,
  timing: Timing,
  options: Options,
) -> Trail {
  claim result.pointing == pointing
  claim if previous is some(before) and before.pointing == pointing { identical(result, before) }
  claim every now: Duration {
    if now >= timing.plays + options.step_time()
        and (previous.map(before => before.is_at_rest(now)) else true) {
      result.is_at_rest(now)
    }
  }

  moved = timing.plays - max(timing.sent - Duration.from_ms(pointing.moved_ms), 0s)
  trail = previous else return Trail { path: Glide.resting_at(pointing.at), pointing, moved }

  // A heartbeat isn't movement, and mustn't disturb the fade.
  if pointing == trail.pointing { return trail }

  Trail { path: with_step(trail.path, pointing.at, timing, options), pointing, moved }
}

// Continues the path of a view's center with the one in a new update. The first appears in place.
pub fn center_after(
  previous: Glide<Point>?,
  center: Point,
  timing: Timing,
  options: Options,
) -> Glide<Point> {
  claim result.target() == center
  claim every now: Duration {
    if now >= timing.plays + options.step_time()
        and (previous.map(before => before.is_settled(now)) else true) {
      result.is_settled(now)
    }
  }

  path = previous else return Glide.resting_at(center)
  if center == path.target() { path } else { with_step(path, center, timing, options) }
}

fn with_step(take path: Glide<Point>, to: Point, timing: Timing, options: Options) -> Glide<Point> {
  path.forget_before(timing.heard)
  path.head_for(to, timing.plays, options.step_time())
  path
}

pub fn Trail.at(self, now: Duration) -> Point {
  claim if @is_at_rest(now) { identical(result, @pointing.at) }

  @path.at(now)
}

pub fn Trail.opacity(self, now: Duration, options: Options) -> F64 {
  fading_for = now - @moved - options.idle_after
  if fading_for <= 0s { return 1.0 }
  if fading_for >= options.fade_time { return 0.0 }
  1.0 - fading_for.float_seconds() / options.fade_time.float_seconds()
}
