// Traces the chain above a leader, even through people that we don't hear.
//
// Each follower's update passes on the chain above them. So if everyone hears the person that they
// follow, news of each link makes its way down, and all the way around a circle. Only our own
// leader's word is taken, so that nobody else can end our following by making up a link.

part proofs/rings

import ./roster { Roster }
import ./updates { Chain, Id, Link }

// Whom `id` follows, by the newer of their own update and what `leader` passes on of them.
pub spec fn leader_of(id: Id, leader: Id, roster: Roster) -> Id? {
  passed_on = (try roster.present.get(leader)).chain.get(id)
  if id != leader and passed_on is some(link) {
    if roster.newest.get(id) is none or link.sequence > roster.newest[id] { return link.leader }
  }

  :following(theirs) = (try roster.present.get(id)).state.role else return none
  theirs
}

// Says that these are different people, from `leader` on, who each follow the next. We aren't one.
pub spec fn is_walk(path: [Id], leader: Id, own_id: Id, roster: Roster) -> Bool {
  (path.is_empty() or path[0] == leader)
    and path.all_distinct(id => id)
    and not path.has(own_id)
    and every i in 1..path.size { leader_of(path[i - 1], leader, roster) == path[i] }
}

// Says that we would close a circle with these people, by following `leader`.
pub spec fn is_ring(ring: [Id], leader: Id, own_id: Id, roster: Roster) -> Bool {
  is_walk(ring, leader, own_id, roster)
    and ring.last() is some(last)
    and leader_of(last, leader, roster) == own_id
}

// Says that we'd also be its lowest id.
pub spec fn is_ours_to_break(ring: [Id], leader: Id, own_id: Id, roster: Roster) -> Bool {
  is_ring(ring, leader, own_id, roster) and every id in ring { own_id < id }
}

// Says that `id` was last heard no earlier than this link was.
pub spec fn is_heard_since(link: Link, id: Id, leader: Id, roster: Roster) -> Bool {
  newest_link(id, leader, roster) is some(newest) and newest.heard_ms >= link.heard_ms
}

// Says that each link in this ring was heard to stand, either now or when we `first` saw it, and
// that everyone in it has been heard since.
pub spec fn is_real(ring: [Id], first: Chain, leader: Id, roster: Roster) -> Bool {
  every member in ring {
    (newest_link(member, leader, roster) is some(link)
        and every id in ring { is_heard_since(link, id, leader, roster) })
      or (first.get(member) is some(earlier)
        and earlier.leader == leader_of(member, leader, roster)
        and every id in ring { is_heard_since(earlier, id, leader, roster) })
  }
}

// Lists `leader`, the person that they follow, and so on, as far as we know. It stops short of us.
pub fn chain_from(leader: Id, own_id: Id, roster: Roster) -> Chain {
  claim every id, link in result { newest_link(id, leader, roster) == link }
  claim leads_to(result, own_id) == any ring: [Id] { is_ring(ring, leader, own_id, roster) }
  claim is_broken_at(result, own_id)
    == any ring: [Id] { is_ours_to_break(ring, leader, own_id, roster) }
  claim every ring: [Id] {
    if is_ring(ring, leader, own_id, roster) {
      every id: Id { result.has(id) == ring.has(id) }
    }
  }

  var chain = Chain(), next: Id? = leader
  spec var path: [Id] = []
  while next is some(id) and id != own_id and not chain.has(id) {
    invariant is_walk(path, leader, own_id, roster) and path.size == chain.size
    invariant next
      == if path.last() is some(last) { leader_of(last, leader, roster) } else { leader }
    invariant every other: Id { chain.has(other) == path.has(other) }

    link = newest_link(id, leader, roster) else break
    chain[id] = link
    spec path = path + [id]
    next = link.leader
  }

  prove every ring: [Id] {
    if is_ring(ring, leader, own_id, roster) { ring == path }
  } by {
    if is_ring(ring, leader, own_id, roster) { walks_agree(path, ring, leader, own_id, roster) }
  }

  prove leads_to(chain, own_id) == is_ring(path, leader, own_id, roster)
  prove every id in path { chain.has(id) }
  prove is_broken_at(chain, own_id) == is_ours_to_break(path, leader, own_id, roster)
  chain
}

// What `leader` passes on of someone else only counts if it's newer than anything that we've heard
// ourselves, so it never brings back someone who has left.
pub fn newest_link(id: Id, leader: Id, roster: Roster) -> Link? {
  claim result?.leader == leader_of(id, leader, roster)

  via = try roster.present.get(leader)
  if id != leader and via.chain.get(id) is some(link) and not roster.has_heard(id, link.sequence) {
    age = via.timing.sent - Duration.from_ms(link.heard_ms)
    return Link { ..link, heard_ms: (via.timing.heard - age).ms() }
  }

  peer = try roster.present.get(id)
  theirs = if peer.state.role is :following(other) { some(other) } else { none }
  Link { leader: theirs, sequence: peer.sequence, heard_ms: peer.timing.heard.ms() }
}

pub fn leads_to(chain: Chain, id: Id) -> Bool { chain.any((_, link) => link.leader == id) }

// Says whether `id` would be the lowest in a circle, by following the first in this chain.
pub fn is_broken_at(chain: Chain, id: Id) -> Bool {
  leads_to(chain, id) and chain.all((other, _) => id < other)
}

// Says whether each link has been heard no earlier than the last of them was, when the chain was
// `first` seen. They then all stood at that moment. Until then, one may have ended before another
// began.
pub fn is_confirmed(chain: Chain, first: Chain) -> Bool {
  claim if result {
    every _, link in chain {
      every _, earlier in first { link.heard_ms >= earlier.heard_ms }
    }
  }

  latest = first.map((_, link) => link.heard_ms).max() else return false
  chain.all((_, link) => link.heard_ms >= latest)
}
