// Finds the circles that our own request would close, or has closed.
//
// A room has two accounts of who follows whom, and a circle in either counts:
// - `Follows` has each person who's here, by their own last update. It can't show a circle that
//   runs through someone whom we don't hear.
// - The `Chain` above our leader also has what that leader passes on, where that's newer. It can
//   show a circle to be open while `Follows` still has it closed. But a frame's `people` and
//   `leaders` come from `Follows`, so we can't follow until that's open too.
//
// Only the chain says when each link was heard, so only a circle in the chain can count as real.

part of tagalong

fn Room.would_close_circle(self, leader: Str) -> Bool {
  following.leaders_of(@follows(), leader).has(@id) or chains.leads_to(@chain_from(leader), @id)
}

// Stops following if a circle is broken at us, and returns who follows whom. Once the circle is
// known to be real, the request is dropped for good, or it would take hold of our view whenever the
// circle opened.
fn Room.heed_circle(edit self, paused_over: Chain) -> Follows {
  proved require if @leader() is some(leader) { @roster.present.has(leader) }
  proved require @obeys_only_standing_summons() and @stance is not :paused(_, _)

  claim identical(self, Room { ..old self, stance: @stance })
  claim identical(@stance, old @stance)
    or ((old self).chosen_leader() is some(leader)
      and (old self).leader() == leader
      and (@paused_behind() == leader
        or (@stance is :free and @sees_a_real_circle(leader, paused_over))))
  claim every earlier: Follows {
    if (old self).had_no_circle_among(earlier) and (old self).has_no_circle_to_break() {
      identical(@stance, old @stance)
    }
  }

  claim @pauses_rightly(paused_over) and @has_no_circle_to_break()
  claim result.has(@id) == (@leader() is not none) and following.every_chain_ends(result)
  claim if @leader() is not none {
    any asked: Follows { @is_linked_by(asked) }
  }

  claim every id: Id { @is_leader_of(id, result.get(id)) }

  follows = @follows()
  leader = @leader() else return follows
  spec asked = @requests()
  prove @has_requests(asked) and asked.get(@id) == leader
  prove every earlier: Follows {
    if @had_no_circle_among(earlier) { follows.has(@id) }
  } by {
    if @had_no_circle_among(earlier) {
      following.fewer_requests_close_no_circle(earlier, asked, @id)
    }
  }

  chain = @chain_from(leader)
  is_broken = chains.is_broken_at(chain, @id)
  if follows.has(@id) and not is_broken { return follows }

  first = if chains.have_same_links(chain, paused_over) { paused_over } else { chain }
  is_real = is_broken and chains.is_all_heard_since(chain, first)
  proof if is_real {
    chains.circle_heard_since_is_real(chain, first, paused_over, leader, @id, @roster)
  }

  prove if is_real { @sees_a_real_circle(leader, paused_over) }
  prove follows.has(@id) or following.is_lowest_in_a_circle(asked, @id)
  @stance = if is_real { :free } else { :paused(leader, first) }
  prove every id: Id { id == @id or asked.get(id) == @request_of(id) }
  @follows()
}

fn Room.chain_from(self, leader: Id) -> Chain { chains.chain_from(leader, @id, @roster) }

fn Room.follows(self) -> Follows {
  claim if result.has(@id) { @leader() is not none }
  claim result.has(@id) == following.without_circles(@requests()).has(@id)
  claim every id: Id { @is_leader_of(id, result.get(id)) }
  claim if @request_of(@id) is some(leader) and @request_of(leader) is none { result.has(@id) }
  claim following.every_chain_ends(result)

  proof following.chains_end(@requests())
  proof following.link_to_a_head_is_kept(@requests(), @id)
  following.without_circles(@requests())
}

fn Room.requests(self) -> Follows {
  claim every id: Id { result.get(id) == @request_of(id) }

  var requests = @roster.requests(@id)
  if @leader() is some(leader) and @roster.present.has(leader) { requests[@id] = leader }
  requests
}
