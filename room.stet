// What a room keeps, and what all of its calls promise. Each call's own claims are in
// tagalong.stet.

part of tagalong

// One person's side of a shared canvas.
pub type Room {
  pub readonly id: Id,
  pub readonly camera: Camera,  // As of the last frame, and any input since.
  name: Text,
  options: Options,
  pointer: Pointing? = none,
  stance: Stance = :free,
  history: History = Map(),
  ledger: Ledger = Ledger.new(),
  pointer_offsets: Map<Id, Offset> = Map(),
  marker_offsets: Map<Id, Offset> = Map(),
  roster: Roster = Roster.new(),
  outbox: Outbox = Outbox.new(),
  first_heard: Duration? = none,
  presenter_lost: Duration? = none,  // When we last dropped someone whom we had as the presenter.

  // The latest `now` so far. A frame's time is often a little before that of the last event.
  clock: Duration = Duration.from_ms(Int.min_value()),
}
  claim @camera.is_filled()
  claim @roster.is_on_time(@clock, @options)
  claim not @roster.present.has(@id)
  claim @chosen_leader() != @id and @summoner() != @id
  claim if @summoner() is some(id) { @options.obeys_summons and @ledger.heard.has(id) }

  // A presenter follows nobody, so a summons never takes us into a circle.
  claim if @stance is :paused(bond, _) { bond.reason is :chosen }

  claim every id, peer in @roster.present {
    if peer.state.role is :presenting(summons) { @has_heard_summons(id, summons) }
  }

  // Only a presenter's next summons replaces the one that we heard.
  claim every pub method except [receive] { identical(@ledger.heard, old @ledger.heard) }

  // Only our own input changes which summonses we've declined.
  claim every pub method except [follow, look_at, pan, stop_following, summon, zoom] {
    identical(@ledger.declined, old @ledger.declined)
  }

  // When it does, it's to decline all that we've heard.
  claim every pub method {
    identical(@ledger.declined, old @ledger.declined) or @ledger.has_declined_all()
  }

  // Only an update changes what we know of someone, and only the timeout drops them.
  claim every pub method except [receive] { @has_only_dropped_the_silent(old self) }

  // Only our own input, or a goodbye, ends a wait or our following without one of these reasons.
  claim every pub method except [follow, look_at, pan, receive, stop_following, summon, zoom] {
    @has_kept_leader(old self) and @has_kept_summoner(old self)
  }

  // Nothing but a new choice brings back a leader whom we had chosen and lost.
  claim every pub method except [follow] {
    @chosen_leader() is none or @chosen_leader() == (old self).chosen_leader()
  }

  claim every pub method { @waits_only_after_a_timeout(old self) }
  claim every pub method { @notes_only_a_lost_presenter(old self) }

  // No call forgets how new an update has to be.
  claim every pub method {
    every id, before in old @roster.newest {
      @roster.newest.get(id) is some(newest) and newest >= before
    }
  }

  // No call lets a sequence number be used again.
  claim every pub method { @outbox.count >= old @outbox.count }

  // No call takes back a goodbye, and only `leave` says one.
  claim every pub method except [leave] { @outbox.has_left == old @outbox.has_left }

  // No call forgets a summons, or that one was taken over.
  claim every pub method { history.includes(@history, old @history) }
