// Whom we're following, or whether we're presenting, and each way in which that changes.
//
// Our own input takes effect at once, from any stance. `follow` leads to following, and `summon` to
// presenting. `stop_following`, which a pan or a zoom calls, frees anyone who has a bond, and
// `stop_presenting` frees a presenter. What we hear is acted on in `catch_up`, by these steps:
//
//   Step                       From                  To         When
//   resume_if_heard            waiting               following  the leader is here again
//   wait_if_silent             following or paused   waiting    the leader has timed out
//   end_talk_if_taken_over     presenting            free       our summons was taken over
//   answer                     presenting            free       another summons wins
//   answer                     any                   following  a summons takes us
//   leave_audience             following or waiting  free       we have no talk left to go with
//   drop_leader_who_left       following or paused   free       the leader has said goodbye
//   heed_circle                following             paused     a circle is broken at us
//   heed_circle                paused                following  the circle is open
//   heed_circle                following or paused   free       the circle is known to be real
//
// The one exception is a goodbye that ends a wait. `receive` acts on that, since afterward it would
// look just like silence.

part of tagalong

type Stance =
  // Our view only moves when we move it.
  | free
  // Our view rides along with the leader's.
  | following(bond: Bond, ride: Ride)
  // The leader has timed out, and our view stays put until they're heard again.
  | waiting(bond: Bond)
  // Following would make a circle, which may not be real. `first` is its chain as we first saw it.
  | paused(bond: Bond, first: Chain)
  // A summons on opening is one that was made before hearing from anyone.
  | presenting(summons: Summons, is_on_opening: Bool)

// The person that we mean to follow, and why. A wait or a pause keeps it.
data Bond { leader: Id, reason: Reason }

// A choice outlasts the leader's talk, and a summons doesn't.
type Reason = chosen | summoned

fn Room.bond(self) -> read Bond? {
  match @stance {
    :following(bond, _) | :waiting(bond) | :paused(bond, _) => bond
    :free | :presenting(_, _) => none
  }
}

// The person that we're following right now, and so nobody in a wait or a pause.
fn Room.leader(self) -> Str? {
  if @stance is :following(bond, _) { bond.leader } else { none }
}

// The person that we're waiting for.
fn Room.awaited(self) -> Str? {
  if @stance is :waiting(bond) { bond.leader } else { none }
}

// What the others are told.
fn Room.role(self) -> Role {
  match @stance {
    :free | :waiting(_) | :paused(_, _) => :free
    :following(bond, _) => :following(bond.leader)
    :presenting(summons, _) => :presenting(summons)
  }
}

// A ride with the same leader isn't started again, which would make the view stutter.
fn Room.start_following(edit self, take bond: Bond) {
  proved require bond.leader != @id
  proved require if bond.reason is :summoned {
    @options.obeys_summons and @ledger.heard.has(bond.leader)
  }

  ride = match @stance {
    :following(current, ride) if current.leader == bond.leader => ride
    else => Ride.new(@camera.view)
  }

  @stance = :following(bond, ride)
}

// Acts on what has been heard, without moving our view. Returns who follows whom, and our leaders.
fn Room.catch_up(edit self) -> ignorable (Follows, List<Id>) {
  claim @has_caught_up_since(old self) and @is_described_by(result.0, result.1)
  claim if @leader() is some(leader) { @may_follow(leader) }

  @heed_timeouts_and_summonses()
  @drop_leader_who_left()

  // Time alone only takes links away, so it closes no circle.
  prove if @leader() == (old self).leader() {
    every id: Id {
      @request_of(id) is none or @request_of(id) == (old self).request_of(id)
    }
  }

  proof if @leader() is some(leader) {
    chains.fewer_people_close_no_circle(old @roster, @roster, leader, @id)
  }

  follows = @heed_circle()
  (follows, following.leaders_of(follows, @id))
}

fn Room.heed_timeouts_and_summonses(edit self) {
  claim @has_kept_the_rules_since(old self)
  claim @has_heeded(old self, @presenter()?.id) or @is_paused_behind_the_presenter()
  claim if @bond() is not none { @has_acted_on_summonses() }
  claim @has_left_goodbyes_and_circles_alone(old self)
  claim identical(@roster.newest, old @roster.newest)
  claim every id, _ in @roster.present { not @has_timed_out(id, @clock) }

  @resume_if_heard()
  @wait_if_silent()
  @drop_silent()
  @heed_summonses()
}

// If a summons took us and has since ended, `heed_summonses` lets us go before our view moves.
fn Room.resume_if_heard(edit self) {
  if @stance is :waiting(bond) and @roster.present.has(bond.leader) { @start_following(bond) }
}

// Someone who was summoned doesn't wait for a talk that they've heard to be over.
fn Room.wait_if_silent(edit self) {
  bond = @bond() else return
  if not @is_silent(bond.leader) { return }
  if bond.reason is :chosen or @roster.present[bond.leader].state.role is :presenting(_) {
    @stance = :waiting(bond)
  }
}

fn Room.drop_silent(edit self) {
  if @presenter() is some(presenter) and @is_silent(presenter.id) { @presenter_lost = @clock }
  @roster.drop_silent(@clock, @options.timeout)
}

fn Room.is_silent(self, id: Id) -> Bool {
  @roster.present.get(id) is some(peer) and peer.is_silent(@clock, @options.timeout)
}

fn Room.heed_summonses(edit self) {
  proved require if @awaited() is some(leader) { not @roster.present.has(leader) }

  claim @obeys_only_standing_summons() and @has_taken_over_from_absent()
  claim @has_heeded(old self, @presenter()?.id) or @is_paused_behind_the_presenter()
  claim if (old self).is_left_alone() { @is_left_alone() }

  @end_talk_if_taken_over()
  match @presenter() {
    none => @leave_audience()
    some(presenter) if presenter.id == @id => @take_over_if_on_opening()
    some(presenter) => if not @puts_off(presenter) { @answer(presenter) }
  }
}

fn Room.presenter(self) -> Presenter? {
  claim if @stance is not :presenting(_, _) or @has_standing_summons(@id) {
    @is_rightful_presenter(result?.id)
  }

  rival = top_presenter(@roster, @history)
  :presenting(summons, _) = @stance else return rival
  ours = Presenter { id: @id, summons }
  if rival is some(theirs) and theirs.outranks(ours) { theirs } else { ours }
}

fn Room.end_talk_if_taken_over(edit self) {
  if @stance is :presenting(ours, _) and history.is_taken_over(@history, @id, ours) {
    @stance = :free
  }
}

// Everyone who's here is heard within a heartbeat, so after that the rest are known to be absent.
fn Room.take_over_if_on_opening(edit self) {
  :presenting(_, is_on_opening) = @stance else return
  if is_on_opening and @first_heard is some(first) and @clock - first > @options.heartbeat {
    take_over_from_absent(edit @history, @id, @roster)
  }
}

// Says whether we go with whoever is presenting, and have no leader if nobody is. That's so if we
// were summoned, unless we're waiting for a talk that may still be going on.
fn Room.is_in_audience(self) -> Bool {
  bond = @bond() else return false
  bond.reason is :summoned
    and (@stance is :following(_, _) or @ledger.is_last_taken_over(bond.leader, @history))
}

fn Room.leave_audience(edit self) {
  if @is_in_audience() { @stance = :free }
}

// When our own connection is lost, the others time out one by one. A summons that only comes to the
// top in that way mustn't take us from our leader, so it waits until its maker is heard again.
fn Room.puts_off(self, presenter: Presenter) -> Bool {
  @bond() is not none
    and not @is_in_audience()
    and @presenter_lost is some(lost)
    and @roster.present[presenter.id].timing.heard < lost
}

// Someone who had chosen to follow the presenter keeps that as their reason.
fn Room.answer(edit self, presenter: Presenter) {
  proved require presenter.id != @id and @ledger.heard.has(presenter.id)

  @stop_presenting()
  is_new = @ledger.answer(presenter)
  is_pulled = @options.obeys_summons and (is_new or @bond()?.reason == :summoned)
  if @ledger.has_declined(presenter.id, presenter.summons) {
    @leave_audience()
  } else if is_pulled and @bond()?.leader != presenter.id {
    @start_following(Bond { leader: presenter.id, reason: :summoned })
  }
}

// By now we're waiting for a leader who timed out, so any other who isn't here has said goodbye.
fn Room.drop_leader_who_left(edit self) {
  if @stance is :following(bond, _) | :paused(bond, _) and not @roster.present.has(bond.leader) {
    @stance = :free
  }
}

// Returns who follows whom. Once a circle is known to be real, the bond is dropped for good, or it
// would take hold of our view whenever the circle opened.
fn Room.heed_circle(edit self) -> Follows {
  proved require if @stance is :following(bond, _) | :paused(bond, _) {
    @roster.present.has(bond.leader)
  }

  proved require @obeys_only_standing_summons()

  // Only a circle stops us following, and we only stay paused while there is one.
  claim identical(self, Room { ..old self, stance: @stance })
  claim identical(@stance, old @stance) or @has_heeded_a_circle(old self)
  claim every earlier: Follows {
    if (old self).leader() is not none
        and (old self).had_no_circle_among(earlier)
        and (old self).has_no_circle_to_break() {
      identical(@stance, old @stance)
    }
  }

  claim if (old self).bond() is some(bond) and @role_of(bond.leader) is :presenting(_) {
    @leader() == bond.leader or (old self).awaited() == bond.leader
  }

  claim @pauses_rightly((old self).paused_over()) and @has_no_circle_to_break()

  // The result has our link just if we're following, and has no circle.
  claim result.has(@id) == (@leader() is not none) and following.every_chain_ends(result)
  claim every id: Id { @is_leader_of(id, result.get(id)) }
  claim if @leader() is not none {
    any asked: Follows { @is_linked_by(asked) }
  }

  :following(bond, _) | :paused(bond, _) = @stance else return @follows()
  match @try_leader(bond.leader) {
    :clear(follows) => {
      if @stance is :paused(_, _) { @start_following(bond) }
      return follows
    }
    :maybe_a_circle(first) => @stance = :paused(bond, first)
    :real_circle => @stance = :free
  }

  @follows()
}
