// Traces the chain above a leader, even through people that we don't hear.
//
// Each follower's update passes on the chain above them. So if everyone hears the person that they
// follow, news of each link makes its way down, and all the way around a circle. Only our own
// leader's word is taken, so that nobody else can end our following by making up a link.

import ./roster { Roster }
import ./updates { Chain, Id, Link }

// Lists `leader`, the person that they follow, and so on, as far as we know. It stops short of us.
pub fn chain_from(leader: Id, own_id: Id, roster: Roster) -> Chain {
  var chain = Chain(), current: Id = leader
  while current != own_id and not chain.has(current) {
    link = newest_link(current, leader, roster) else break
    chain[current] = link
    current = link.leader else break
  }

  chain
}

// What `leader` passes on of someone else only counts if it's newer than anything that we've heard
// ourselves, so it never brings back someone who has left.
fn newest_link(id: Id, leader: Id, roster: Roster) -> Link? {
  via = try roster.present.get(leader)
  if id != leader and via.chain.get(id) is some(link) and not roster.has_heard(id, link.sequence) {
    age = via.timing.sent - Duration.from_ms(link.heard_ms)
    return Link { ..link, heard_ms: (via.timing.heard - age).ms() }
  }

  peer = try roster.present.get(id)
  theirs = if peer.state.role is :following(other) { some(other) } else { none }
  Link { leader: theirs, sequence: peer.sequence, heard_ms: peer.timing.heard.ms() }
}

pub fn leads_to(chain: Chain, id: Id) -> Bool { chain.any((_, link) => link.leader == id) }

// Says whether `id` would be the lowest in a circle, by following the first in this chain.
pub fn is_broken_at(chain: Chain, id: Id) -> Bool {
  leads_to(chain, id) and chain.all((other, _) => id < other)
}

// Says whether each link has been heard no earlier than the last of them was, when the chain was
// `first` seen. They then all stood at that moment. Until then, one may have ended before another
// began.
pub fn is_confirmed(chain: Chain, first: Chain) -> Bool {
  latest = first.map((_, link) => link.heard_ms).max() else return false
  chain.all((_, link) => link.heard_ms >= latest)
}
