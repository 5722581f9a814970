// This file is only here for its proofs, and the package's users can't import it.

import ./geometry
import ./tagalong { Frame, Id, LabelSize, Point, Room }

// The claims on `frame` are proved for the closures that the package passes to it. This one can
// give any name any size, so that they hold for every font.
pub fn frame_with_any_sizes(
  edit room: Room,
  now: Duration,
  sizes: Map<Text, LabelSize>,
  usual: LabelSize,
) -> Frame {
  room.frame(now, name => sizes.get(name) else usual)
}

// Rule 1, between two machines. `leader` is anywhere above `follower` in a chain, at `place`, and
// `point` is anywhere on the canvas.
pub fn follower_sees_all_that_a_leader_sees(
  edit follower: Room,
  our_time: Duration,
  edit leader: Room,
  their_time: Duration,
  place: Size,
  point: Point,
) -> ProofOnly<Bool> {
  claim result

  ours = follower.frame(our_time)
  theirs = leader.frame(their_time)
  spec is_caught_up = ours.is_settled
    and theirs.is_settled
    and ours.leaders.get(place) == leader.id
    and ours.leaders[place + 1..] == theirs.leaders
    and follower.is_up_to_date_with(leader, theirs.leaders)

  proof if is_caught_up { follower.sees_leader(ours.leaders, place, leader) }
  proof if is_caught_up and theirs.camera.view.has(point) {
    geometry.surrounded_view_is_drawn(ours.camera, theirs.camera.view, point)
  }

  proof_only(
    if is_caught_up {
      ours.camera.view.surrounds(theirs.camera.view)
        and if theirs.camera.view.has(point) { ours.camera.locate(point) is not none }
    }
  )
}

// Rule 4, from the sender's side. Only an update from after a goodbye could be newer than it.
pub fn nothing_is_sent_after_a_goodbye(
  edit room: Room,
  left_at: Duration,
  now: Duration,
) -> ProofOnly<Bool> {
  claim result

  _ = room.leave(left_at)
  update = room.next_update(now)
  proof_only(update is none)
}

// Rule 12. However long we hear nothing, we follow or wait for the same person. The last frame
// is as caught up as the first, so this goes for any number of them.
pub fn silence_never_ends_following(
  edit room: Room,
  now: Duration,
  later: Duration,
) -> ProofOnly<Bool> {
  claim result

  first = leader_in_frame(edit room, now)
  last = leader_in_frame(edit room, later)
  proof_only(first is none or last == first)
}

// The person that a frame has us follow or wait for.
fn leader_in_frame(edit room: Room, now: Duration) -> Id? {
  claim result
    == if room.paused_behind() is none { room.chosen_leader() else room.summoner() } else { none }
  claim room.is_caught_up()
  claim if (old room).is_caught_up() { room.has_same_leader(old room) }

  frame = room.frame(now)
  frame.leaders.first() else frame.waiting_for
}

// Rule 9, between two machines that have come to know of the same standing summonses.
pub fn rooms_name_the_same_presenter(
  edit one: Room,
  one_time: Duration,
  edit other: Room,
  other_time: Duration,
) -> ProofOnly<Bool> {
  claim result

  first = one.frame(one_time)
  second = other.frame(other_time)
  proof_only(
    if every id: Id { one.standing_summons(id) == other.standing_summons(id) } {
      first.presenter == second.presenter
    }
  )
}
