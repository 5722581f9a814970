// Decides when to show an update, so that the network's jitter isn't seen.

import ./options { Options }

pub data Timing {
  sent: Duration,  // On the sender's clock. The other times are on ours.
  heard: Duration,

  // When to start showing the update. It's a little after `heard` if it came early.
  plays: Duration,
}

// Updates are played as far apart as they were sent, but none is held for more than one interval.
// A twentieth is taken off each gap, so that the delay left by one slow update wears off.
pub fn Timing.after(
  previous: Timing?,
  sent: Duration,
  heard: Duration,
  options: Options,
) -> Timing {
  claim result.heard == heard and heard <= result.plays <= heard + options.send_interval

  last = previous else return Timing { sent, heard, plays: heard }
  gap = sent - last.sent
  on_pace = last.plays + gap - gap / 20
  Timing { sent, heard, plays: max(heard, min(on_pace, heard + options.send_interval)) }
}
