// Terms for rules 12 and 13: when we keep a leader, wait for them or drop them.

part of tagalong

// The person that we follow, wait for or are paused behind, if we chose them.
pub spec fn Room.chosen_leader(self) -> Id? {
  :following(bond, _) | :waiting(bond) | :paused(bond, _) = @stance else return none
  if bond.reason is :chosen { bond.leader } else { none }
}

// The person that we follow or wait for, if their summons took us.
pub spec fn Room.summoner(self) -> Id? {
  :following(bond, _) | :waiting(bond) | :paused(bond, _) = @stance else return none
  if bond.reason is :summoned { bond.leader } else { none }
}

// Says that we still have any leader that we had chosen `before`, unless they've said goodbye,
// we've been summoned, or a real circle was broken at us.
pub spec fn Room.has_kept_leader(self, before: Room) -> Bool {
  leader = before.chosen_leader() else return true
  @chosen_leader() == leader
    or (before.awaited() is none and not before.is_here(leader))
    or @follows_a_summons()
    or @sees_a_real_circle(leader, before.paused_over())
}

// Says that we still follow or wait for whoever had summoned us `before`, unless that's over,
// another summons has taken us, or they're here and someone else's wins.
pub spec fn Room.has_kept_summoner(self, before: Room) -> Bool {
  leader = before.summoner() else return true
  before.summons_to_keep() is none
    or @summoner() == leader
    or @follows_a_summons()
    or (@is_here(leader) and not @is_rightful_presenter(leader))
}

// The serial of the summons that took us, or of its maker's next, unless we know it to be over or
// have declined it.
pub spec fn Room.summons_to_keep(self) -> Int? {
  leader = try @summoner()
  serial = try if @awaited() == leader and not @is_here(leader) {
    @last_summons_of(leader)
  } else {
    @standing_summons(leader)?.serial
  }

  if @ledger.declined.get(leader) == serial { none } else { serial }
}

// The serial of the last summons that we heard from this person, unless we know it was taken over.
pub spec fn Room.last_summons_of(self, id: Id) -> Int? {
  serial = try @ledger.heard.get(id)
  if history.is_serial_taken_over(@history, id, serial) { none } else { serial }
}

// Says that anyone we wait for isn't here, and that we have no reason to think that a summons of
// theirs which took us is over.
pub spec fn Room.waits_rightly(self, before: Room) -> Bool {
  :waiting(Bond { leader, reason }) = @stance else return true
  not @is_here(leader)
    and if reason is :summoned {
      @last_summons_of(leader) is not none
        and if before.is_here(leader) { before.role_of(leader) is :presenting(_) }
    }
}

// Says that we only wait for someone if we already did `before`, or they were our leader and
// timed out.
pub spec fn Room.waits_only_after_a_timeout(self, before: Room) -> Bool {
  if @awaited() is some(id) {
    before.awaited() == id
      or ((before.leader() == id or before.paused_behind() == id)
        and before.has_timed_out(id, @clock))
  }
}

// Says that we follow or wait for the same person as `before`, and for the same reason, if we
// did then.
pub spec fn Room.has_same_leader(self, before: Room) -> Bool {
  if before.stance is :paused(_, _) { return true }
  (if before.chosen_leader() is some(id) { @chosen_leader() == id and @paused_behind() is none })
    and if before.summoner() is some(id) { @summoner() == id }
}

// Says that we've acted on all that we've heard about whom to follow or wait for, so that time
// alone won't change who that is.
pub spec fn Room.is_caught_up(self) -> Bool {
  match @stance {
    :following(_, _) => @has_acted_on_summonses()
      and @has_no_circle_to_break()
      and any asked: Follows { @is_linked_by(asked) }
    :waiting(bond) => not @is_here(bond.leader)
      and (if bond.reason is :summoned { @last_summons_of(bond.leader) is not none })
      and @has_acted_on_summonses()
    else => true
  }
}

// Says that the top summons has no more to do to us, and that its maker can't time out until after
// the last update that we've heard from anyone.
pub spec fn Room.has_acted_on_summonses(self) -> Bool {
  top = @presenter() else return not @follows_a_summons()
  is_declined = @ledger.declined.get(top.id) == top.summons.serial
  is_put_off = @may_put_off(self, top.id)
  is_spent = if @follows_a_summons() {
    @leader() == top.id and not is_declined
  } else if @summoner() is not none {
    is_put_off or is_declined
  } else {
    is_put_off or @ledger.has_answered(top.id, top.summons)
  }

  is_spent and every _, peer in @roster.present { not @has_timed_out(top.id, peer.timing.heard) }
}
