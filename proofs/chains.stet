// Facts about the circles that run through a leader's chain.

part of chains

proof fn paths_agree(one: [Id], other: [Id], leader: Id, own_id: Id, roster: Roster) {
  require is_path_from(one, leader, own_id, roster), is_path_from(other, leader, own_id, roster)

  claim every i in 0..min(one.size, other.size) { one[i] == other[i] }
}

// Dropping the people who have timed out closes no circle.
pub proof fn fewer_people_close_no_circle(roster: Roster, fewer: Roster, leader: Id, own_id: Id) {
  require identical(fewer.newest, roster.newest)
  require every id, peer in fewer.present { identical(roster.present.get(id), peer) }

  claim every circle: [Id] {
    if is_ours_to_break(circle, leader, own_id, fewer) {
      is_ours_to_break(circle, leader, own_id, roster)
    }
  }
}

// `first` is either the chain as it is now, or an earlier one with the same links.
pub proof fn circle_heard_since_is_real(
  chain: Chain,
  first: Chain,
  earlier: Chain,
  leader: Id,
  own_id: Id,
  roster: Roster,
) {
  require every id, link in chain { newest_link(id, leader, roster) == link }
  require every circle: [Id] {
    if closes_circle(circle, leader, own_id, roster) {
      every id: Id { chain.has(id) == circle.has(id) }
    }
  }

  require identical(first, chain) or identical(first, earlier)
  require every id, link in chain { first.get(id) is some(seen) and seen.leader == link.leader }
  require every _, link in chain {
    every _, seen in first { link.heard_ms >= seen.heard_ms }
  }

  claim every circle: [Id] {
    if closes_circle(circle, leader, own_id, roster) { is_real(circle, earlier, leader, roster) }
  } by {
    if closes_circle(circle, leader, own_id, roster) {
      prove every id in circle {
        chain.has(id) and newest_link(id, leader, roster) == chain.get(id)
      }

      prove every member in circle {
        first.get(member) is some(seen)
          and seen.leader == newest_leader(member, leader, roster)
          and every id in circle { is_heard_since(seen, id, leader, roster) }
      }
    }
  }
}
