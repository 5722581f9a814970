// What follows from the claim on `without_circles`.

part of following

// Machines that have heard the same requests, in any order, agree on who follows whom.
pub proof fn order_is_ignored(ours: Follows, theirs: Follows) {
  require ours == theirs

  claim without_circles(ours) == without_circles(theirs)

  prove every id: Id {
    without_circles(ours).get(id) == without_circles(theirs).get(id)
  } by {
    prove every steps in 0..=ours.size { reached(ours, id, steps) == reached(theirs, id, steps) }
  }
}

// However people are put in a circle, one of them doesn't follow the next.
pub proof fn no_circle_is_left(requests: Follows, circle: [Id]) {
  require circle.size > 0, circle.all_distinct(id => id)

  claim not is_circle(without_circles(requests), circle)

  if is_circle(without_circles(requests), circle) {
    // A circle is no longer than the list of requests, so its lowest id walks all the way around.
    pigeonhole(circle, id => id, requests.keys())
    lowest = position_of_lowest(circle)
    prove every step in 0..=circle.size {
      reached(requests, circle[lowest], step) == circle[around(circle, lowest + step)]
    }

    prove circles_as_lowest(requests, circle[lowest], circle.size)
  }
}

// So every chain comes to a head, who follows nobody.
pub proof fn chains_end(requests: Follows) {
  claim every_chain_ends(without_circles(requests))

  prove every id: Id {
    reached(without_circles(requests), id, without_circles(requests).size + 1) is none
  } by {
    chain_ends(requests, id)
  }
}

// Someone whose leader follows nobody is in no circle.
pub proof fn link_to_a_head_is_kept(requests: Follows, id: Id) {
  claim if requests.get(id) is some(leader) and not requests.has(leader) {
    not is_lowest_in_a_circle(requests, id)
  }

  if requests.get(id) is some(leader) and not requests.has(leader) {
    prove reached(requests, id, 2) is none
  }
}

// Taking requests away breaks no circle at someone whose request was kept before.
pub proof fn fewer_requests_close_no_circle(requests: Follows, fewer: Follows, id: Id) {
  require every follower, leader in fewer { requests.get(follower) == leader }
  require without_circles(requests).has(id), fewer.has(id)

  claim without_circles(fewer).has(id)

  pigeonhole(fewer.keys(), each => each, requests.keys())
  prove every steps in 0..=fewer.size {
    if reached(fewer, id, steps) is some(other) { reached(requests, id, steps) == other }
  }
}

// A longer walk would meet more followers than there are, and none of them twice.
proof fn chain_ends(requests: Follows, id: Id) {
  claim reached(without_circles(requests), id, without_circles(requests).size + 1) is none

  follows = without_circles(requests)
  if reached(follows, id, follows.size + 1) is not none {
    path = walk(follows, id, follows.size)
    path_never_repeats(requests, path)
    prove every i in 0..path.size - 1 { follows.get(path[i]) == path[i + 1] }
    pigeonhole(path, each => each, follows.keys())
  }
}

proof fn path_never_repeats(requests: Follows, path: [Id]) {
  require is_path(without_circles(requests), path)

  claim path.all_distinct(id => id)

  if path.size > 0 {
    before = path[..path.size - 1]
    path_never_repeats(requests, before)
    if before.find(path[path.size - 1]) is some(start) {
      // Coming back to someone would close a circle.
      prove is_circle(without_circles(requests), before[start..])
      no_circle_is_left(requests, before[start..])
    }
  }
}

// Lists `id`, and whom it reaches at each of this many links.
spec fn walk(follows: Follows, id: Id, steps: Int) -> [Id] {
  claim if steps >= 0 and reached(follows, id, steps) is some(last) {
    result.size == steps + 1 and result[steps] == last and is_path(follows, result)
  }

  if steps <= 0 { return [id] }
  walk(follows, id, steps - 1) + [reached(follows, id, steps) else id]
}

pub spec fn is_circle(follows: Follows, circle: [Id]) -> Bool {
  every i in 0..circle.size { follows.get(circle[i]) == circle.get(around(circle, i + 1)) }
}

// Wraps a position that's less than one lap past the end.
pub spec fn around(circle: [Id], position: Int) -> Int {
  if position < circle.size { position } else { position - circle.size }
}

spec fn position_of_lowest(ids: [Id]) -> Int {
  claim if ids.size > 0 {
    0 <= result < ids.size and every id in ids { ids[result] <= id }
  }

  if ids.size <= 1 { return 0 }
  last = ids.size - 1
  before = position_of_lowest(ids[..last])
  if ids[last] < ids[before] { last } else { before }
}

// A follower has their leader's head, and anyone else is their own. A head follows nobody.
pub proof fn heads_are_shared(follows: Follows) {
  require every_chain_ends(follows)

  claim every id: Id { not follows.has(head_of(follows, id)) } by {
    stops_at_a_head(follows, id, follows.size)
  }

  claim every id: Id {
    head_of(follows, id)
      == if follows.get(id) is some(leader) { head_of(follows, leader) } else { id }
  } by {
    head_is_shared(follows, id)
  }
}

proof fn head_is_shared(follows: Follows, id: Id) {
  require every_chain_ends(follows)

  claim head_of(follows, id)
    == if follows.get(id) is some(leader) { head_of(follows, leader) } else { id }

  stops_at_a_head(follows, id, follows.size)
  first_step(follows, id, follows.size)
}

proof fn stops_at_a_head(follows: Follows, id: Id, steps: Int) {
  require steps >= 0

  claim if reached(follows, id, steps) is some(other) {
    furthest(follows, id, steps) == other
  } else {
    not follows.has(furthest(follows, id, steps))
  }

  if steps > 0 { stops_at_a_head(follows, id, steps - 1) }
}

proof fn first_step(follows: Follows, id: Id, steps: Int) {
  require steps >= 0

  claim furthest(follows, id, steps + 1)
    == if follows.get(id) is some(leader) { furthest(follows, leader, steps) } else { id }

  if steps > 0 { first_step(follows, id, steps - 1) }
}

// The last of someone's leaders is the head of their chain.
pub proof fn path_ends_at_head(follows: Follows, id: Id, leaders: [Id]) {
  require every_chain_ends(follows), leaders.first() == follows.get(id), is_path(follows, leaders)
  require if leaders.last() is some(last) { not follows.has(last) }

  claim head_of(follows, id) == (leaders.last() else id)

  head_is_shared(follows, id)
  if leaders.size > 0 { path_ends_at_head(follows, leaders[0], leaders[1..]) }
}
