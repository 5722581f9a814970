// Terms for rule 3: nobody follows in a circle.

part of tagalong

// Says that going from any of these people to their leader, and on, comes to an end.
pub spec fn has_no_circle(people: [Person]) -> Bool {
  any follows: Follows {
    are_linked_by(people, follows) and following.every_chain_ends(follows)
  }
}

pub spec fn are_linked_by(people: [Person], follows: Follows) -> Bool {
  every person in people { person.leader == follows.get(person.id) }
}

// Says that we aren't following as the lowest id in a circle, even one that runs through people
// whom only our leader has told us of.
pub spec fn Room.has_no_circle_to_break(self) -> Bool {
  if @leader() is some(leader) { not @breaks_a_circle_above(leader) }
}

// Says that this person is here and hasn't timed out, and that no circle is broken at us.
pub spec fn Room.may_follow(self, leader: Id) -> Bool {
  @roster.present.has(leader)
    and not @has_timed_out(leader, @clock)
    and (any asked: Follows { @is_linked_by(asked) })
    and @has_no_circle_to_break()
}

// Says that these are everyone's requests, and that ours is kept.
pub spec fn Room.is_linked_by(self, asked: Follows) -> Bool {
  @has_requests(asked) and following.without_circles(asked).has(@id)
}

// Says that these include everyone's requests, and that ours is kept among them.
pub spec fn Room.had_no_circle_among(self, earlier: Follows) -> Bool {
  (every id: Id {
    @request_of(id) is none or earlier.get(id) == @request_of(id)
  }) and following.without_circles(earlier).has(@id)
}

// Says that by following `leader`, we'd be the lowest id in a circle that the chain above them
// shows.
pub spec fn Room.breaks_a_circle_above(self, leader: Id) -> Bool {
  any circle: [Id] { chains.is_ours_to_break(circle, leader, @id, @roster) }
}

// Says the same of a circle in that chain, or in the requests of those who are here.
pub spec fn Room.breaks_a_circle(self, leader: Id) -> Bool {
  @breaks_a_circle_above(leader) or any asked: Follows {
    @has_requests_behind(asked, leader) and following.is_lowest_in_a_circle(asked, @id)
  }
}

// Says that these would be everyone's requests, if we followed `leader`.
pub spec fn Room.has_requests_behind(self, asked: Follows, leader: Id) -> Bool {
  asked.get(@id) == leader and every id: Id { id == @id or asked.get(id) == @request_of(id) }
}

// The person that we'd follow, if we weren't paused.
pub spec fn Room.paused_behind(self) -> Id? {
  if @stance is :paused(bond, _) { bond.leader } else { none }
}

// The chain of the circle that we're paused over, as we first saw it.
pub spec fn Room.paused_over(self) -> Chain {
  if @stance is :paused(_, first) { first } else { Chain() }
}

// Says that if we're paused, it's behind a leader who is here, and over a circle that's broken at
// us.
pub spec fn Room.pauses_rightly(self, before: Chain) -> Bool {
  :paused(bond, first) = @stance else return true
  @roster.present.has(bond.leader)
    and @breaks_a_circle(bond.leader)
    and @has_first_sight(first, bond.leader, before)
}

// Says that these links are the newest that we know of, unless we had them `before`.
pub spec fn Room.has_first_sight(self, first: Chain, leader: Id, before: Chain) -> Bool {
  identical(first, before)
    or every id, link in first { chains.newest_link(id, leader, @roster) == link }
}

pub spec fn Room.sees_a_real_circle(self, leader: Id, first: Chain) -> Bool {
  any circle: [Id] {
    chains.is_ours_to_break(circle, leader, @id, @roster)
      and chains.is_real(circle, first, leader, @roster)
  }
}
