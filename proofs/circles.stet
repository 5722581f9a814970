// What follows from the claim on `without_circles`.

part of chains

// Machines that have heard the same requests, in any order, agree on who follows whom.
pub proof fn order_is_ignored(ours: Links, theirs: Links) {
  require ours == theirs

  claim without_circles(ours) == without_circles(theirs)

  prove every id: Id {
    without_circles(ours).get(id) == without_circles(theirs).get(id)
  } by {
    prove every steps in 0..=ours.size { reached(ours, id, steps) == reached(theirs, id, steps) }
  }
}

// However people are put in a ring, one of them doesn't follow the next.
pub proof fn no_circle_is_left(requests: Links, ring: [Id]) {
  require ring.size > 0, ring.all_distinct(id => id)

  claim not is_circle(without_circles(requests), ring)

  if is_circle(without_circles(requests), ring) {
    // A circle is no longer than the list of requests, so its lowest id walks all the way around.
    pigeonhole(ring, id => id, requests.keys())
    lowest = position_of_lowest(ring)
    prove every step in 0..=ring.size {
      reached(requests, ring[lowest], step) == ring[around(ring, lowest + step)]
    }

    prove circles_as_lowest(requests, ring[lowest], ring.size)
  }
}

// So every chain comes to a head, who follows nobody.
pub proof fn chains_end(requests: Links) {
  claim every_chain_ends(without_circles(requests))

  prove every id: Id {
    reached(without_circles(requests), id, without_circles(requests).size + 1) is none
  } by {
    chain_ends(requests, id)
  }
}

// Someone whose leader follows nobody is in no circle.
pub proof fn link_to_a_head_is_kept(requests: Links, id: Id) {
  claim if requests.get(id) is some(leader) and not requests.has(leader) {
    not is_lowest_in_a_circle(requests, id)
  }

  if requests.get(id) is some(leader) and not requests.has(leader) {
    prove reached(requests, id, 2) is none
  }
}

// Taking requests away breaks no circle at someone whose request was kept before.
pub proof fn fewer_requests_close_no_circle(requests: Links, fewer: Links, id: Id) {
  require every follower, leader in fewer { requests.get(follower) == leader }
  require without_circles(requests).has(id), fewer.has(id)

  claim without_circles(fewer).has(id)

  pigeonhole(fewer.keys(), each => each, requests.keys())
  prove every steps in 0..=fewer.size {
    if reached(fewer, id, steps) is some(other) { reached(requests, id, steps) == other }
  }
}

// A longer walk would meet more followers than there are, and none of them twice.
proof fn chain_ends(requests: Links, id: Id) {
  claim reached(without_circles(requests), id, without_circles(requests).size + 1) is none

  links = without_circles(requests)
  if reached(links, id, links.size + 1) is not none {
    path = walk(links, id, links.size)
    path_never_repeats(requests, path)
    prove every i in 0..path.size - 1 { links.get(path[i]) == path[i + 1] }
    pigeonhole(path, each => each, links.keys())
  }
}

proof fn path_never_repeats(requests: Links, path: [Id]) {
  require is_path(without_circles(requests), path)

  claim path.all_distinct(id => id)

  if path.size > 0 {
    before = path[..path.size - 1]
    path_never_repeats(requests, before)
    if before.find(path[path.size - 1]) is some(start) {
      // Coming back to someone would close a circle.
      prove is_circle(without_circles(requests), before[start..])
      no_circle_is_left(requests, before[start..])
    }
  }
}

// Lists `id`, and whom it reaches at each of this many links.
spec fn walk(links: Links, id: Id, steps: Int) -> [Id] {
  claim if steps >= 0 and reached(links, id, steps) is some(last) {
    result.size == steps + 1 and result[steps] == last and is_path(links, result)
  }

  if steps <= 0 { return [id] }
  walk(links, id, steps - 1) + [reached(links, id, steps) else id]
}

pub spec fn is_circle(links: Links, ring: [Id]) -> Bool {
  every i in 0..ring.size { links.get(ring[i]) == ring.get(around(ring, i + 1)) }
}

// Wraps a position that's less than one lap past the end.
pub spec fn around(ring: [Id], position: Int) -> Int {
  if position < ring.size { position } else { position - ring.size }
}

spec fn position_of_lowest(ids: [Id]) -> Int {
  claim if ids.size > 0 {
    0 <= result < ids.size and every id in ids { ids[result] <= id }
  }

  if ids.size <= 1 { return 0 }
  last = ids.size - 1
  before = position_of_lowest(ids[..last])
  if ids[last] < ids[before] { last } else { before }
}

// A follower has their leader's head, and anyone else is their own. A head follows nobody.
pub proof fn heads_are_shared(links: Links) {
  require every_chain_ends(links)

  claim every id: Id { not links.has(head_of(links, id)) } by {
    stops_at_a_head(links, id, links.size)
  }

  claim every id: Id {
    head_of(links, id) == if links.get(id) is some(leader) { head_of(links, leader) } else { id }
  } by {
    head_is_shared(links, id)
  }
}

proof fn head_is_shared(links: Links, id: Id) {
  require every_chain_ends(links)

  claim head_of(links, id)
    == if links.get(id) is some(leader) { head_of(links, leader) } else { id }

  stops_at_a_head(links, id, links.size)
  first_step(links, id, links.size)
}

proof fn stops_at_a_head(links: Links, id: Id, steps: Int) {
  require steps >= 0

  claim if reached(links, id, steps) is some(other) {
    furthest(links, id, steps) == other
  } else {
    not links.has(furthest(links, id, steps))
  }

  if steps > 0 { stops_at_a_head(links, id, steps - 1) }
}

proof fn first_step(links: Links, id: Id, steps: Int) {
  require steps >= 0

  claim furthest(links, id, steps + 1)
    == if links.get(id) is some(leader) { furthest(links, leader, steps) } else { id }

  if steps > 0 { first_step(links, id, steps - 1) }
}

// The last of someone's leaders is the head of their chain.
pub proof fn path_ends_at_head(links: Links, id: Id, leaders: [Id]) {
  require every_chain_ends(links), leaders.first() == links.get(id), is_path(links, leaders)
  require if leaders.last() is some(last) { not links.has(last) }

  claim head_of(links, id) == (leaders.last() else id)

  head_is_shared(links, id)
  if leaders.size > 0 { path_ends_at_head(links, leaders[0], leaders[1..]) }
}
