// The timings that an app can choose.

pub type Period = Duration where it > 0s

pub data Options {
  // The least time between two updates while something moves. Smoothing is tuned to it, so give
  // every machine the same one. Movement is shown about this long after it arrives.
  send_interval: Period = 100ms,

  // How often an unchanged state is sent again, for newcomers and in case it was lost.
  heartbeat: Period = 1s,

  // Someone who isn't heard from for this long is taken to have gone.
  timeout: Period = 30s,
} where send_interval <= heartbeat < timeout
