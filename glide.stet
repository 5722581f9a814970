// Turns a value that changes in sparse steps into one that moves smoothly.
//
// Each step eases in and out by itself, and steps that overlap add up. So a new one never causes a
// jump or a jerk, and the path doesn't depend on how often it's read. If evenly spaced steps each
// take two intervals, one speeds up just as the last slows down, and the speed is constant.

pub trait Blend {
  // Returns the value that's this share of the way to the other, for a share from 0 to 1.
  toward(self, other: Self, share: F64) -> Self
}

type Step<T: Plain> { to: T, starts: Duration, ends: Duration }

// Steps start and end in order. That keeps the value among its targets, with no overshoot.
pub type Glide<T: Blend + Plain> { origin: T, steps: List<Step<T>> }

pub fn Glide.resting_at(value: T) -> Glide<T> { Glide { origin: value, steps: [] } }

// The value that it will come to rest at.
pub fn Glide.target(self) -> T { @steps.last()?.to else @origin }

pub fn Glide.is_settled(self, now: Duration) -> Bool {
  last = @steps.last() else return true
  now >= last.ends
}

// Adds a step. It can't start or end before the previous one does.
pub fn Glide.head_for(edit self, target: T, starts: Duration, takes: Duration) {
  claim identical(@target(), target)

  var step = Step { to: target, starts, ends: starts + takes }
  if @steps.last() is some(previous) {
    step.starts = max(step.starts, previous.starts)
    step.ends = max(step.ends, previous.ends)

    // Two steps with the same times move as one. This keeps a backlog of updates from piling up.
    if step.starts == previous.starts and step.ends == previous.ends { _ = @steps.pop() }
  }

  @steps.push(step)
}

// Frees the steps that have ended. After this, don't ask about an earlier time.
pub fn Glide.forget_before(edit self, now: Duration) {
  claim identical(@target(), (old self).target())

  ended = @steps.find_where(step => now < step.ends) else @steps.size
  if ended == 0 { return }
  @origin = @steps[ended - 1].to
  @steps.remove_range(0, ended)
}

pub fn Glide.at(self, now: Duration) -> T {
  claim if @is_settled(now) { identical(result, @target()) }

  if @is_settled(now) { return @target() }

  // A target weighs as much as its step is ahead of the next one. This is their running mean.
  var value = @origin
  for index, step in @steps {
    next = @steps.get(index + 1).map(later => later.progress(now)) else 0.0
    weight = step.progress(now) - next
    if weight > 0.0 { value = value.toward(step.to, weight / (1.0 - next)) }
  }

  value
}

// Goes from 0 to 1, speeding up evenly for half of the time and slowing down for the rest.
fn Step.progress(self, now: Duration) -> F64 {
  if now >= @ends { return 1.0 }
  if now <= @starts { return 0.0 }

  elapsed = (now - @starts).float_seconds() / (@ends - @starts).float_seconds()
  left = 1.0 - elapsed
  if elapsed < 0.5 { 2.0 * elapsed * elapsed } else { 1.0 - 2.0 * left * left }
}
