// Terms for rule 2: a pan ends following, and nothing that we've already heard pulls us back.

part of tagalong

// Says that this is the last summons that we heard in this person's own updates.
pub spec fn Room.has_heard_summons(self, id: Id, summons: Summons) -> Bool {
  @ledger.heard.get(id) == summons.serial
}

// Says that we aren't following, waiting or paused, and that nothing we've heard so far will change
// that.
pub spec fn Room.is_left_alone(self) -> Bool {
  @stance is :free | :presenting(_, _) and @ledger.has_answered_all()
}

// Says that we're left alone, and won't go back to a summons that we've heard even by way of
// another.
pub spec fn Room.has_broken_away(self) -> Bool { @is_left_alone() and @ledger.has_declined_all() }
