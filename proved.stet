// This file is only here for its proofs, and the package's users can't import it.

import ./tagalong { Frame, LabelSize, Room }

// The claims on `frame` are proved for the closures that the package passes to it. This one can
// give any name any size, so that they hold for every font.
pub fn frame_with_any_sizes(
  edit room: Room,
  now: Duration,
  sizes: Map<Text, LabelSize>,
  usual: LabelSize,
) -> Frame {
  room.frame(now, name => sizes.get(name) else usual)
}
