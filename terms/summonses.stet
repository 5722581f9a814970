// Terms for rules 7 to 9: who is presenting, and whom their summons takes.

part of tagalong

// The summons that this person is presenting by, unless we know it to have been taken over.
pub spec fn Room.standing_summons(self, id: Id) -> Summons? {
  :presenting(summons) = @role_of(id) else return none
  if history.is_taken_over(@history, id, summons) { none } else { summons }
}

pub spec fn Room.has_standing_summons(self, id: Id) -> Bool { @standing_summons(id) is not none }

// Says that this is whoever has the standing summons of the highest rank, and then the lowest id.
pub spec fn Room.is_rightful_presenter(self, presenter: Id?) -> Bool {
  id = presenter else return every other: Id { not @has_standing_summons(other) }
  summons = @standing_summons(id) else return false
  every other: Id {
    if @standing_summons(other) is some(theirs) {
      theirs.rank < summons.rank or (theirs.rank == summons.rank and id <= other)
    }
  }
}

// Says that we're following someone right now, because their summons took us.
pub spec fn Room.follows_a_summons(self) -> Bool {
  @stance is :following(bond, _) and bond.reason is :summoned
}

// Says that if we're following someone because we were summoned, their summons is standing, and
// we haven't declined it.
pub spec fn Room.obeys_only_standing_summons(self) -> Bool {
  if @follows_a_summons() and @leader() is some(leader) {
    @standing_summons(leader) is some(summons) and @ledger.declined.get(leader) != summons.serial
  }
}

// Says that the presenter is the only one presenting here, and that we follow them if we had to.
pub spec fn Room.has_heeded(self, before: Room, presenter: Id?) -> Bool {
  if @stance is :presenting(_, _) { return presenter == @id }
  id = presenter else return true
  if @standing_summons(id) is some(summons) and before.is_bound_by(id, summons) {
    @leader() == id or @may_put_off(before, id)
  }
}

// Says that we have to go with this presenter, because we haven't declined their summons, and
// either haven't yet obeyed it or are still away on an earlier one.
pub spec fn Room.is_bound_by(self, id: Id, summons: Summons) -> Bool {
  @options.obeys_summons
    and @ledger.declined.get(id) != summons.serial
    and (not @ledger.has_answered(id, summons) or @follows_a_summons())
}

// Says that we had a leader `before`, and that this person hasn't been heard since the presenter
// timed out. Their summons may only be on top because our own connection is lost.
pub spec fn Room.may_put_off(self, before: Room, id: Id) -> Bool {
  (before.chosen_leader() is not none or before.summoner() is not none)
    and @presenter_lost is some(lost)
    and @roster.present.get(id) is some(peer)
    and peer.timing.heard < lost
}

// Says that `presenter_lost` has only changed if someone who was presenting `before` has timed out.
pub spec fn Room.notes_only_a_lost_presenter(self, before: Room) -> Bool {
  @presenter_lost == before.presenter_lost
    or (@presenter_lost == @clock and any id: Id {
      before.has_standing_summons(id) and before.has_timed_out(id, @clock)
    })
}

// Says that if we summoned before hearing from anyone, and have since had time to, we've taken over
// from everyone who isn't here.
pub spec fn Room.has_taken_over_from_absent(self) -> Bool {
  if @stance is :presenting(_, true) and @first_heard is some(first) {
    @clock - first <= @options.heartbeat
      or every id, known in @history { @is_here(id) or known.is_taken_over }
  }
}
