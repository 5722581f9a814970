// The terms that a room's claims are stated in. None of this is built.

part of tagalong

// What this person's newest update said, if they're here.
pub spec fn Room.heard_from(self, id: Id) -> State? { @roster.present.get(id)?.state }

pub spec fn Room.is_here(self, id: Id) -> Bool { id == @id or @roster.present.has(id) }

pub spec fn Room.has_timed_out(self, id: Id, now: Duration) -> Bool {
  @roster.present.get(id) is some(peer) and now - peer.timing.heard >= @options.timeout
}

// Says that we know the same of each person as `before`, unless they timed out and were dropped.
pub spec fn Room.has_only_dropped_the_silent(self, before: Room) -> Bool {
  every id: Id {
    identical(@roster.present.get(id), before.roster.present.get(id))
      or (not @roster.present.has(id) and before.has_timed_out(id, @clock))
  }
}

// Our own role, or the one in this person's newest update.
pub spec fn Room.role_of(self, id: Id) -> Role {
  if id == @id { @role() } else { @heard_from(id)?.role else :free }
}

// Whom this person has asked to follow, if both are here.
pub spec fn Room.request_of(self, id: Id) -> Id? {
  :following(leader) = @role_of(id) else return none
  if @is_here(leader) { leader } else { none }
}

// Says that `leader` is whom this person asked to follow, unless a circle is broken at them.
pub spec fn Room.is_leader_of(self, id: Id, leader: Id?) -> Bool {
  leader == @request_of(id)
    or (leader is none and any asked: Follows {
      @has_requests(asked) and following.is_lowest_in_a_circle(asked, id)
    })
}

// Says that these are everyone's requests.
pub spec fn Room.has_requests(self, asked: Follows) -> Bool {
  every id: Id { asked.get(id) == @request_of(id) }
}

// Says that these are the person that we follow, the person that they follow, and so on to the end.
pub spec fn Room.is_our_chain(self, leaders: [Id]) -> Bool {
  leaders.first() == @leader() and every i, id in leaders { @is_leader_of(id, leaders.get(i + 1)) }
}

// Says that this person is here and hasn't timed out, and that no circle is broken at us.
pub spec fn Room.may_follow(self, leader: Id) -> Bool {
  @roster.present.has(leader)
    and not @has_timed_out(leader, @clock)
    and (any asked: Follows { @is_linked_by(asked) })
    and @has_no_circle_to_break()
}

// Says that we aren't following as the lowest id in a circle, even one that runs through people
// whom only our leader has told us of.
pub spec fn Room.has_no_circle_to_break(self) -> Bool {
  if @leader() is some(leader) { not @breaks_a_circle_above(leader) }
}

// Says that by following `leader`, we'd be the lowest id in a circle that the chain above them
// shows.
pub spec fn Room.breaks_a_circle_above(self, leader: Id) -> Bool {
  any circle: [Id] { chains.is_ours_to_break(circle, leader, @id, @roster) }
}

// Says the same of a circle in that chain, or in the requests of those who are here.
pub spec fn Room.breaks_a_circle(self, leader: Id) -> Bool {
  @breaks_a_circle_above(leader) or any asked: Follows {
    @has_requests_behind(asked, leader) and following.is_lowest_in_a_circle(asked, @id)
  }
}

// Says that these would be everyone's requests, if we followed `leader`.
pub spec fn Room.has_requests_behind(self, asked: Follows, leader: Id) -> Bool {
  asked.get(@id) == leader and every id: Id { id == @id or asked.get(id) == @request_of(id) }
}

// The person that we'd follow, if we weren't paused.
pub spec fn Room.paused_behind(self) -> Id? {
  if @stance is :paused(bond, _) { bond.leader } else { none }
}

// A presenter follows nobody, so such a pause is about to end.
spec fn Room.is_paused_behind_a_presenter(self) -> Bool {
  @paused_behind() is some(leader) and @role_of(leader) is :presenting(_)
}

// The chain of the circle that we're paused over, as we first saw it.
pub spec fn Room.paused_over(self) -> Chain {
  if @stance is :paused(_, first) { first } else { Chain() }
}

// Says that if we're paused, it's behind a leader who is here, and over a circle that's broken at
// us.
pub spec fn Room.pauses_rightly(self, before: Chain) -> Bool {
  :paused(bond, first) = @stance else return true
  @roster.present.has(bond.leader)
    and @breaks_a_circle(bond.leader)
    and @has_first_sight(first, bond.leader, before)
}

// Says that these links are the newest that we know of, unless we had them `before`.
pub spec fn Room.has_first_sight(self, first: Chain, leader: Id, before: Chain) -> Bool {
  identical(first, before)
    or every id, link in first { chains.newest_link(id, leader, @roster) == link }
}

pub spec fn Room.sees_a_real_circle(self, leader: Id, first: Chain) -> Bool {
  any circle: [Id] {
    chains.is_ours_to_break(circle, leader, @id, @roster)
      and chains.is_real(circle, first, leader, @roster)
  }
}

// The person that we follow, wait for or are paused behind, if we chose them.
pub spec fn Room.chosen_leader(self) -> Id? {
  if @bond() is some(bond) and bond.reason is :chosen { bond.leader } else { none }
}

// The person that we follow or wait for, if their summons took us.
pub spec fn Room.summoner(self) -> Id? {
  if @bond() is some(bond) and bond.reason is :summoned { bond.leader } else { none }
}

// Says that we're following someone right now, because their summons took us.
pub spec fn Room.follows_a_summons(self) -> Bool {
  @stance is :following(bond, _) and bond.reason is :summoned
}

// Says that we still have any leader that we had chosen `before`, unless they've said goodbye,
// we've been summoned, or a real circle was broken at us.
pub spec fn Room.has_kept_leader(self, before: Room) -> Bool {
  leader = before.chosen_leader() else return true
  @chosen_leader() == leader
    or (before.awaited() is none and not before.is_here(leader))
    or @follows_a_summons()
    or @sees_a_real_circle(leader, before.paused_over())
}

// The serial of the last summons that we heard from this person, unless we know it was taken over.
pub spec fn Room.last_summons_of(self, id: Id) -> Int? {
  serial = try @ledger.heard.get(id)
  if history.is_serial_taken_over(@history, id, serial) { none } else { serial }
}

// The serial of the summons that took us, or of its maker's next, unless we know it to be over or
// have declined it.
pub spec fn Room.summons_to_keep(self) -> Int? {
  leader = try @summoner()
  serial = try if @awaited() == leader and not @is_here(leader) {
    @last_summons_of(leader)
  } else {
    @standing_summons(leader)?.serial
  }

  if @ledger.declined.get(leader) == serial { none } else { serial }
}

// Says that we still follow or wait for whoever had summoned us `before`, unless that's over,
// another summons has taken us, or they're here and someone else's wins.
pub spec fn Room.has_kept_summoner(self, before: Room) -> Bool {
  leader = before.summoner() else return true
  before.summons_to_keep() is none
    or @summoner() == leader
    or @follows_a_summons()
    or (@is_here(leader) and not @is_rightful_presenter(leader))
}

// Says that anyone we wait for isn't here, and that we have no reason to think that a summons of
// theirs which took us is over.
pub spec fn Room.waits_rightly(self, before: Room) -> Bool {
  :waiting(Bond { leader, reason }) = @stance else return true
  not @is_here(leader)
    and if reason is :summoned {
      @last_summons_of(leader) is not none
        and if before.is_here(leader) { before.role_of(leader) is :presenting(_) }
    }
}

// Says that we only wait for someone if we already did `before`, or they were our leader and
// timed out.
pub spec fn Room.waits_only_after_a_timeout(self, before: Room) -> Bool {
  if @awaited() is some(id) {
    before.awaited() == id
      or ((before.leader() == id or before.paused_behind() == id)
        and before.has_timed_out(id, @clock))
  }
}

// Says that everyone here is listed, each with their leader, and nobody else is.
pub spec fn Room.lists_everyone(self, people: [Person]) -> Bool {
  (every person in people {
    @is_here(person.id) and @is_leader_of(person.id, person.leader)
  })
    and every id: Id {
      if @is_here(id) {
        any person in people { person.id == id }
      }
    }
}

// Says that going from any of these people to their leader, and on, comes to an end.
pub spec fn has_no_circle(people: [Person]) -> Bool {
  any follows: Follows {
    are_linked_by(people, follows) and following.every_chain_ends(follows)
  }
}

pub spec fn are_linked_by(people: [Person], follows: Follows) -> Bool {
  every person in people { person.leader == follows.get(person.id) }
}

// The summons that this person is presenting by, unless we know it to have been taken over.
pub spec fn Room.standing_summons(self, id: Id) -> Summons? {
  :presenting(summons) = @role_of(id) else return none
  if history.is_taken_over(@history, id, summons) { none } else { summons }
}

pub spec fn Room.has_standing_summons(self, id: Id) -> Bool { @standing_summons(id) is not none }

// Says that this is whoever has the standing summons of the highest rank, and then the lowest id.
pub spec fn Room.is_rightful_presenter(self, presenter: Id?) -> Bool {
  id = presenter else return every other: Id { not @has_standing_summons(other) }
  summons = @standing_summons(id) else return false
  every other: Id {
    if @standing_summons(other) is some(theirs) {
      theirs.rank < summons.rank or (theirs.rank == summons.rank and id <= other)
    }
  }
}

// Says that if we're following someone because we were summoned, their summons is standing, and
// we haven't declined it.
pub spec fn Room.obeys_only_standing_summons(self) -> Bool {
  if @follows_a_summons() and @leader() is some(leader) {
    @standing_summons(leader) is some(summons) and @ledger.declined.get(leader) != summons.serial
  }
}

// Says that we have to go with this presenter, because we haven't declined their summons, and
// either haven't yet obeyed it or are still away on an earlier one.
pub spec fn Room.is_bound_by(self, id: Id, summons: Summons) -> Bool {
  @options.obeys_summons
    and @ledger.declined.get(id) != summons.serial
    and (not @ledger.has_answered(id, summons) or @follows_a_summons())
}

// Says that we had a leader `before`, and that this person hasn't been heard since the presenter
// timed out. Their summons may only be on top because our own connection is lost.
pub spec fn Room.may_put_off(self, before: Room, id: Id) -> Bool {
  before.bond() is not none
    and @presenter_lost is some(lost)
    and @roster.present.get(id) is some(peer)
    and peer.timing.heard < lost
}

// Says that `presenter_lost` has only changed if someone who was presenting `before` has timed out.
pub spec fn Room.notes_only_a_lost_presenter(self, before: Room) -> Bool {
  @presenter_lost == before.presenter_lost
    or (@presenter_lost == @clock and any id: Id {
      before.has_standing_summons(id) and before.has_timed_out(id, @clock)
    })
}

// Says that the presenter is the only one presenting here, and that we follow them if we had to.
pub spec fn Room.has_heeded(self, before: Room, presenter: Id?) -> Bool {
  if @stance is :presenting(_, _) { return presenter == @id }
  id = presenter else return true
  if @standing_summons(id) is some(summons) and before.is_bound_by(id, summons) {
    @leader() == id or @may_put_off(before, id)
  }
}

// Says that if we summoned before hearing from anyone, and have since had time to, we've taken over
// from everyone who isn't here.
pub spec fn Room.has_taken_over_from_absent(self) -> Bool {
  if @stance is :presenting(_, true) and @first_heard is some(first) {
    @clock - first <= @options.heartbeat
      or every id, known in @history { @is_here(id) or known.is_taken_over }
  }
}

// Says that we've acted on all that we've heard about whom to follow or wait for.
pub spec fn Room.is_caught_up(self) -> Bool {
  match @stance {
    :following(_, _) => @has_acted_on_summonses()
      and @has_no_circle_to_break()
      and any asked: Follows { @is_linked_by(asked) }
    :waiting(bond) => not @is_here(bond.leader)
      and (if bond.reason is :summoned { @last_summons_of(bond.leader) is not none })
      and @has_acted_on_summonses()
    else => true
  }
}

// Says that these are everyone's requests, and that ours is kept.
pub spec fn Room.is_linked_by(self, asked: Follows) -> Bool {
  @has_requests(asked) and following.without_circles(asked).has(@id)
}

// Says that these include everyone's requests, and that ours is kept among them.
pub spec fn Room.had_no_circle_among(self, earlier: Follows) -> Bool {
  (every id: Id {
    @request_of(id) is none or earlier.get(id) == @request_of(id)
  }) and following.without_circles(earlier).has(@id)
}

// Says that the top summons has no more to do to us, and that its maker can't time out until after
// the last update that we've heard from anyone.
pub spec fn Room.has_acted_on_summonses(self) -> Bool {
  top = @presenter() else return not @follows_a_summons()
  is_declined = @ledger.declined.get(top.id) == top.summons.serial
  is_put_off = @may_put_off(self, top.id)
  is_spent = if @follows_a_summons() {
    @leader() == top.id and not is_declined
  } else if @summoner() is not none {
    is_put_off or is_declined
  } else {
    is_put_off or @ledger.has_answered(top.id, top.summons)
  }

  is_spent and every _, peer in @roster.present { not @has_timed_out(top.id, peer.timing.heard) }
}

// Says that we follow or wait for the same person as `before`, and for the same reason, if we
// did then.
pub spec fn Room.has_same_leader(self, before: Room) -> Bool {
  if before.stance is :paused(_, _) { return true }
  (if before.chosen_leader() is some(id) { @chosen_leader() == id and @paused_behind() is none })
    and if before.summoner() is some(id) { @summoner() == id }
}

// Says that this is the last summons that we heard in this person's own updates.
pub spec fn Room.has_heard_summons(self, id: Id, summons: Summons) -> Bool {
  @ledger.heard.get(id) == summons.serial
}

// Says that we aren't following, waiting or paused, and that nothing we've heard so far will change
// that.
pub spec fn Room.is_left_alone(self) -> Bool {
  @stance is :free | :presenting(_, _) and @ledger.has_answered_all()
}

// Says that we're left alone, and won't go back to a summons that we've heard even by way of
// another.
pub spec fn Room.has_broken_away(self) -> Bool { @is_left_alone() and @ledger.has_declined_all() }

// Says whether our view has all of this person's, as of their newest update.
pub spec fn Room.sees_view_of(self, id: Id) -> Bool {
  @heard_from(id) is some(state) and @camera.view.surrounds(state.view)
}

// Says that our view is just what the first of these leaders settles on, fitted to our window, and
// so has all that each of them settles on.
pub spec fn Room.has_settled_behind(self, leaders: [Id]) -> Bool {
  settled_view(leaders, @roster) is some(view)
    and @camera.view == view.fitted_to(@camera.window)
    and every i in 0..leaders.size {
      settled_view(leaders[i..], @roster) is some(theirs) and @camera.view.surrounds(theirs)
    }
}

// Says that we've heard the window of this leader, and the same as they have from those `above`
// them. If there's nobody above them, we've heard their view instead.
pub spec fn Room.is_up_to_date_with(self, leader: Room, above: [Id]) -> Bool {
  @heard_from(leader.id) is some(state)
    and state.window == leader.camera.window
    and (above.size > 0 or identical(state.view, leader.camera.view))
    and every id in above {
      identical(@heard_from(id)?.view, leader.heard_from(id)?.view)
        and @heard_from(id)?.window == leader.heard_from(id)?.window
    }
}

// Says that this pointer's owner is here, and hasn't hidden it. From three send intervals after
// their newest update, it's at just the point that the update gave.
pub spec fn Room.rests_where_it_was_left(self, pointer: Pointer) -> Bool {
  peer = @roster.present.get(pointer.id) else return false
  trail = peer.trail else return false
  peer.state.pointer == trail.pointing
    and if @clock >= peer.rests_by(@options) {
      identical(@camera.locate(trail.pointing.at), some(pointer.at))
    }
}

// Says that this person is outside our party, their pointer isn't drawn, and their head's spot is
// outside our window.
pub spec fn Room.is_owed_a_marker(self, id: Id, follows: Follows, shown: [Pointer]) -> Bool {
  head = following.head_of(follows, id)
  @roster.present.has(id)
    and not markers.is_drawn(shown, id)
    and head != following.head_of(follows, @id)
    and markers.is_outside(head, @roster, @camera, @clock, @options)
}

// Says that the markers list just those who are owed one, once each and with their head, and that
// each owner is a head.
pub spec fn Room.marks_everyone_once(
  self,
  marked: [Marker],
  follows: Follows,
  shown: [Pointer],
) -> Bool {
  markers.list_nobody_twice(marked)
    and markers.keep_parties_together(marked, follows)
    and (every marker in marked { marker.ids.first() is some(owner) and not follows.has(owner) })
    and every id: Id {
      markers.is_listed(marked, id) == @is_owed_a_marker(id, follows, shown)
    }
}

pub spec fn Room.points_to_owners(self, marked: [Marker]) -> Bool {
  every marker in marked {
    markers.points_to_owner(marker, @roster, @camera, @clock, @options)
  }
}

// Every label that's drawn, of a pointer or a marker.
pub spec fn all_labels(shown: [Pointer], marked: [Marker]) -> [Label] {
  shown.map(pointer => pointer.label).filter_map(label => label)
    + marked.map(marker => marker.label).filter_map(label => label)
}
