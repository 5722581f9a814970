// What the private steps of a frame hand on to the public calls, whose claims are proved from it.

part of tagalong

// What holds once timeouts and summonses have been heeded, and goes on holding through the frame.
spec fn Room.has_kept_the_rules_since(self, before: Room) -> Bool {
  // Panning, and who is here.
  (if before.is_left_alone() { @is_left_alone() })
    and @has_only_dropped_the_silent(before)
    // Summonses.
    and (if @stance is :presenting(_, _) { @has_standing_summons(@id) })
    and @obeys_only_standing_summons()
    and @has_taken_over_from_absent()
    and history.includes(@history, before.history)
    and @notes_only_a_lost_presenter(before)
    // Waits.
    and @has_kept_summoner(before)
    and (@chosen_leader() is none or @chosen_leader() == before.chosen_leader())
    and @waits_rightly(before)
    and @waits_only_after_a_timeout(before)
    and if before.is_caught_up() { @has_same_leader(before) }
}

// Those rules, and the ones that only hold once goodbyes and circles have been heeded too.
spec fn Room.has_caught_up_since(self, before: Room) -> Bool {
  @has_kept_the_rules_since(before)
    and @has_heeded(before, @presenter()?.id)
    and @has_kept_leader(before)
    and @is_caught_up()
    and @pauses_rightly(before.paused_over())
}

// Says that only a summons has taken us from a leader that we chose, and that we've neither paused
// nor resumed. If our leader isn't here and we aren't waiting, they had said goodbye.
spec fn Room.has_left_goodbyes_and_circles_alone(self, before: Room) -> Bool {
  (if before.chosen_leader() is some(leader) { @chosen_leader() == leader or @follows_a_summons() })
    and (if @stance is :paused(_, _) { identical(@stance, before.stance) })
    and (if before.paused_behind() is some(leader) and @chosen_leader() == leader {
      @leader() is none
    })
    and if @stance is :following(bond, _) | :paused(bond, _) and not @is_here(bond.leader) {
      before.awaited() is none and not before.is_here(bond.leader)
    }
}

// Says that we've paused or resumed behind a leader that we chose, or dropped them over a real
// circle.
spec fn Room.has_heeded_a_circle(self, before: Room) -> Bool {
  leader = before.chosen_leader() else return false
  before.awaited() is none
    and ((@chosen_leader() == leader and @awaited() is none)
      or (@stance is :free and @sees_a_real_circle(leader, before.paused_over())))
}

// Says that these are who follows whom, and our own leaders.
spec fn Room.is_described_by(self, follows: Follows, leaders: [Id]) -> Bool {
  @is_our_chain(leaders)
    and following.every_chain_ends(follows)
    and every id: Id { @is_leader_of(id, follows.get(id)) }
}

// A presenter follows nobody, so such a pause is about to end.
spec fn Room.is_paused_behind_the_presenter(self) -> Bool {
  @paused_behind() is some(leader) and @presenter()?.id == leader
}
