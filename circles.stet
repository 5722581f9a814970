// Finds the circles that our own request would close, or has closed.
//
// A room has two accounts of who follows whom, and a circle in either counts:
// - `Follows` has each person who's here, by their own last update. It can't show a circle that
//   runs through someone whom we don't hear.
// - The `Chain` above our leader also has what that leader passes on, where that's newer. It can
//   show a circle to be open while `Follows` still has it closed. But a frame's `people` and
//   `leaders` come from `Follows`, so we can't follow until that's open too.
//
// Only the chain says when each link was heard, so only a circle in the chain can count as real.

part of tagalong

fn Room.would_close_circle(self, leader: Str) -> Bool {
  following.leaders_of(@follows(), leader).has(@id) or chains.leads_to(@chain_from(leader), @id)
}

// What would come of following someone.
type Outcome =
  // No circle would be broken at us, and this is who would follow whom.
  | clear(Follows)
  // One would be, but it may not be real. This is its chain, as we first saw it.
  | maybe_a_circle(first: Chain)
  | real_circle

fn Room.try_leader(self, leader: Id) -> Outcome {
  proved require @roster.present.has(leader)

  claim match result {
    :clear(follows) => (any asked: Follows {
      @has_requests_behind(asked, leader) and identical(follows, following.without_circles(asked))
    })
      and follows.has(@id)
      and following.every_chain_ends(follows)
      and not @breaks_a_circle_above(leader)
    :maybe_a_circle(first) =>
      @breaks_a_circle(leader) and @has_first_sight(first, leader, @paused_over())
    :real_circle => @sees_a_real_circle(leader, @paused_over())
  }

  // A presenter follows nobody, and taking links away closes no circle.
  claim if @role_of(leader) is :presenting(_) { result is :clear(_) }
  claim every earlier: Follows {
    if @leader() == leader and @had_no_circle_among(earlier) and @has_no_circle_to_break() {
      result is :clear(_)
    }
  }

  requests = @requests(leader)
  follows = following.without_circles(requests)
  chain = @chain_from(leader)
  is_broken = chains.is_broken_at(chain, @id)
  proof following.chains_end(requests)
  proof following.link_to_a_head_is_kept(requests, @id)
  prove @has_requests_behind(requests, leader)
  prove every earlier: Follows {
    if @leader() == leader and @had_no_circle_among(earlier) { follows.has(@id) }
  } by {
    if @leader() == leader and @had_no_circle_among(earlier) {
      following.fewer_requests_close_no_circle(earlier, requests, @id)
    }
  }

  if follows.has(@id) and not is_broken { return :clear(follows) }

  first = if @stance is :paused(_, seen) and chains.have_same_links(chain, seen) {
    seen
  } else {
    chain
  }

  is_real = is_broken and chains.is_all_heard_since(chain, first)
  proof if is_real {
    chains.circle_heard_since_is_real(chain, first, @paused_over(), leader, @id, @roster)
  }

  prove follows.has(@id) or following.is_lowest_in_a_circle(requests, @id)
  if is_real { :real_circle } else { :maybe_a_circle(first) }
}

fn Room.chain_from(self, leader: Id) -> Chain { chains.chain_from(leader, @id, @roster) }

fn Room.follows(self) -> Follows {
  claim if result.has(@id) { @leader() is not none }
  claim result.has(@id) == following.without_circles(@requests(@leader())).has(@id)
  claim every id: Id { @is_leader_of(id, result.get(id)) }
  claim if @request_of(@id) is some(leader) and @request_of(leader) is none { result.has(@id) }
  claim following.every_chain_ends(result)

  proof following.chains_end(@requests(@leader()))
  proof following.link_to_a_head_is_kept(@requests(@leader()), @id)
  following.without_circles(@requests(@leader()))
}

// Whom each person has asked to follow, with `ours` as our own request.
fn Room.requests(self, ours: Str?) -> Follows {
  claim every id: Id { id == @id or result.get(id) == @request_of(id) }
  claim result.get(@id)
    == if ours is some(leader) and @roster.present.has(leader) { ours } else { none }

  var requests = @roster.requests(@id)
  if ours is some(leader) and @roster.present.has(leader) { requests[@id] = leader }
  requests
}
