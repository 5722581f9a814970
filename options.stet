// What an app can choose.

pub type Period = Duration where it > 0s

pub data Options {
  // The least time between two updates while something moves. Smoothing is tuned to it, so give
  // every machine the same one. Smoothing delays steady movement by one and a half intervals.
  send_interval: Period = 100ms,

  // How often an unchanged state is sent again, for newcomers and in case it was lost.
  heartbeat: Period = 1s,

  // Someone who isn't heard from for this long is taken to have gone.
  timeout: Period = 30s,

  // A pointer that has been still for `idle_after` fades out over `fade_time`.
  idle_after: Period = 5s,
  fade_time: Period = 1s,

  // How long our view takes to reach someone else's when we start to follow them.
  travel_time: Period = 400ms,

  // If this is false, a summons doesn't move us. The app can offer to follow `Frame.presenter`.
  obeys_summons: Bool = true,
} where send_interval <= heartbeat < timeout

// Steps that each last two intervals add up to a constant speed (see glide.stet).
internal fn Options.step_time(self) -> Duration { @send_interval * 2 }
