// Traces the chain above a leader, even through people that we don't hear.
//
// Each follower's update passes on the chain above them. So if everyone hears the person that they
// follow, news of each link makes its way down, and all the way around a circle. Only our own
// leader's word is taken, so that nobody else can end our following by making up a link.

part proofs/chains

import ./roster { Roster }
import ./updates { Id }

// The person that a window follows, the person that they follow, and so on.
pub type Chain = Map<Id, Link>

// Whom someone follows, as of their update with this sequence number. `heard_ms` is when that was
// heard from them, on the clock of the window whose chain it's in.
pub data Link { leader: Id?, sequence: Int, heard_ms: Int }

// Whom `id` follows, by the newer of their own update and what `leader` passes on of them.
pub spec fn newest_leader(id: Id, leader: Id, roster: Roster) -> Id? {
  passed_on = (try roster.present.get(leader)).chain.get(id)
  if id != leader and passed_on is some(link) {
    if roster.newest.get(id) is none or link.sequence > roster.newest[id] { return link.leader }
  }

  :following(theirs) = (try roster.present.get(id)).state.role else return none
  theirs
}

// Says that these are different people, from `leader` on, who each follow the next. We aren't one.
pub spec fn is_path_from(path: [Id], leader: Id, own_id: Id, roster: Roster) -> Bool {
  (path.is_empty() or path[0] == leader)
    and path.all_distinct(id => id)
    and not path.has(own_id)
    and every i in 1..path.size { newest_leader(path[i - 1], leader, roster) == path[i] }
}

// Says that we would close a circle with these people, by following `leader`.
pub spec fn closes_circle(circle: [Id], leader: Id, own_id: Id, roster: Roster) -> Bool {
  is_path_from(circle, leader, own_id, roster)
    and circle.last() is some(last)
    and newest_leader(last, leader, roster) == own_id
}

// Says that we'd also be its lowest id.
pub spec fn is_ours_to_break(circle: [Id], leader: Id, own_id: Id, roster: Roster) -> Bool {
  closes_circle(circle, leader, own_id, roster) and every id in circle { own_id < id }
}

// Says that `id` was last heard no earlier than this link was.
pub spec fn is_heard_since(link: Link, id: Id, leader: Id, roster: Roster) -> Bool {
  newest_link(id, leader, roster) is some(newest) and newest.heard_ms >= link.heard_ms
}

// Says that each link in this circle was heard to stand, either now or when we `first` saw it, and
// that everyone in it has been heard since.
pub spec fn is_real(circle: [Id], first: Chain, leader: Id, roster: Roster) -> Bool {
  every member in circle {
    (newest_link(member, leader, roster) is some(link)
        and every id in circle { is_heard_since(link, id, leader, roster) })
      or (first.get(member) is some(earlier)
        and earlier.leader == newest_leader(member, leader, roster)
        and every id in circle { is_heard_since(earlier, id, leader, roster) })
  }
}

// Lists `leader`, the person that they follow, and so on, as far as we know. It stops short of us.
pub fn chain_from(leader: Id, own_id: Id, roster: Roster) -> Chain {
  claim every id, link in result { newest_link(id, leader, roster) == link }
  claim leads_to(result, own_id)
    == any circle: [Id] { closes_circle(circle, leader, own_id, roster) }
  claim is_broken_at(result, own_id)
    == any circle: [Id] { is_ours_to_break(circle, leader, own_id, roster) }
  claim every circle: [Id] {
    if closes_circle(circle, leader, own_id, roster) {
      every id: Id { result.has(id) == circle.has(id) }
    }
  }

  var chain = Chain(), next: Id? = leader
  spec var path: [Id] = []
  while next is some(id) and id != own_id and not chain.has(id) {
    invariant is_path_from(path, leader, own_id, roster) and path.size == chain.size
    invariant next
      == if path.last() is some(last) { newest_leader(last, leader, roster) } else { leader }
    invariant every other: Id { chain.has(other) == path.has(other) }

    link = newest_link(id, leader, roster) else break
    chain[id] = link
    spec path = path + [id]
    next = link.leader
  }

  prove every circle: [Id] {
    if closes_circle(circle, leader, own_id, roster) { circle == path }
  } by {
    if closes_circle(circle, leader, own_id, roster) {
      paths_agree(path, circle, leader, own_id, roster)
    }
  }

  prove leads_to(chain, own_id) == closes_circle(path, leader, own_id, roster)
  prove every id in path { chain.has(id) }
  prove is_broken_at(chain, own_id) == is_ours_to_break(path, leader, own_id, roster)
  chain
}

// What `leader` passes on of someone else only counts if it's newer than anything that we've heard
// ourselves, so it never brings back someone who has left.
pub fn newest_link(id: Id, leader: Id, roster: Roster) -> Link? {
  claim result?.leader == newest_leader(id, leader, roster)

  via = try roster.present.get(leader)
  if id != leader
      and via.chain.get(id) is some(link)
      and not roster.has_heard_update(id, link.sequence) {
    age = via.timing.sent - Duration.from_ms(link.heard_ms)
    return Link { ..link, heard_ms: (via.timing.heard - age).ms() }
  }

  peer = try roster.present.get(id)
  theirs = if peer.state.role is :following(other) { some(other) } else { none }
  Link { leader: theirs, sequence: peer.sequence, heard_ms: peer.timing.heard.ms() }
}

pub fn have_same_links(one: Chain, other: Chain) -> Bool {
  claim if result {
    every id, link in one {
      other.get(id) is some(theirs) and theirs.leader == link.leader
    }
  }

  one.size == other.size
    and one.all((id, link) => other.get(id) is some(theirs) and theirs.leader == link.leader)
}

pub fn leads_to(chain: Chain, id: Id) -> Bool { chain.any((_, link) => link.leader == id) }

// Says whether `id` would be the lowest in a circle, by following the first in this chain.
pub fn is_broken_at(chain: Chain, id: Id) -> Bool {
  leads_to(chain, id) and chain.all((other, _) => id < other)
}

// Says whether each link has been heard no earlier than the last of them was, when the chain was
// `first` seen. They then all stood at that moment. Until then, one may have ended before another
// began.
pub fn is_all_heard_since(chain: Chain, first: Chain) -> Bool {
  claim if result {
    every _, link in chain {
      every _, earlier in first { link.heard_ms >= earlier.heard_ms }
    }
  }

  latest = first.map((_, link) => link.heard_ms).max() else return false
  chain.all((_, link) => link.heard_ms >= latest)
}
