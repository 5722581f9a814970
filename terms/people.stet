// Terms for who is here and who follows whom, which the other terms build on, and for rule 4.

part of tagalong

// What this person's newest update said, if they're here.
pub spec fn Room.heard_from(self, id: Id) -> State? { @roster.present.get(id)?.state }

pub spec fn Room.is_here(self, id: Id) -> Bool { id == @id or @roster.present.has(id) }

pub spec fn Room.has_timed_out(self, id: Id, now: Duration) -> Bool {
  @roster.present.get(id) is some(peer) and now - peer.timing.heard >= @options.timeout
}

// Says that we know the same of each person as `before`, unless they timed out and were dropped.
pub spec fn Room.has_only_dropped_the_silent(self, before: Room) -> Bool {
  every id: Id {
    identical(@roster.present.get(id), before.roster.present.get(id))
      or (not @roster.present.has(id) and before.has_timed_out(id, @clock))
  }
}

// Our own role, or the one in this person's newest update.
pub spec fn Room.role_of(self, id: Id) -> Role {
  if id == @id { @role() } else { @heard_from(id)?.role else :free }
}

// Whom this person has asked to follow, if both are here.
pub spec fn Room.request_of(self, id: Id) -> Id? {
  :following(leader) = @role_of(id) else return none
  if @is_here(leader) { leader } else { none }
}

// Says that these are everyone's requests.
pub spec fn Room.has_requests(self, asked: Follows) -> Bool {
  every id: Id { asked.get(id) == @request_of(id) }
}

// Says that `leader` is whom this person asked to follow, unless a circle is broken at them.
pub spec fn Room.is_leader_of(self, id: Id, leader: Id?) -> Bool {
  leader == @request_of(id)
    or (leader is none and any asked: Follows {
      @has_requests(asked) and following.is_lowest_in_a_circle(asked, id)
    })
}

// Says that these are the person that we follow, the person that they follow, and so on to the end.
pub spec fn Room.is_our_chain(self, leaders: [Id]) -> Bool {
  leaders.first() == @leader() and every i, id in leaders { @is_leader_of(id, leaders.get(i + 1)) }
}

// Says that everyone here is listed, each with their leader, and nobody else is.
pub spec fn Room.lists_everyone(self, people: [Person]) -> Bool {
  (every person in people {
    @is_here(person.id) and @is_leader_of(person.id, person.leader)
  })
    and every id: Id {
      if @is_here(id) {
        any person in people { person.id == id }
      }
    }
}
