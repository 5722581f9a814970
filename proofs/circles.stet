// What follows from the claim on `without_circles`.

part of chains

// Machines that have heard the same requests, in any order, agree on who follows whom.
pub proof fn order_is_ignored(ours: Links, theirs: Links) {
  require ours == theirs

  claim without_circles(ours) == without_circles(theirs)

  prove every id: Id {
    without_circles(ours).get(id) == without_circles(theirs).get(id)
  } by {
    prove every steps in 0..=ours.size { reached(ours, id, steps) == reached(theirs, id, steps) }
  }
}

// However people are put in a ring, one of them doesn't follow the next.
pub proof fn no_circle_is_left(requests: Links, ring: [Id]) {
  require ring.size > 0, ring.all_distinct(id => id)

  claim not is_circle(without_circles(requests), ring)

  if is_circle(without_circles(requests), ring) {
    // A circle is no longer than the list of requests, so its lowest id walks all the way around.
    pigeonhole(ring, id => id, requests.keys())
    lowest = position_of_lowest(ring)
    prove every step in 0..=ring.size {
      reached(requests, ring[lowest], step) == ring[around(ring, lowest + step)]
    }

    prove circles_as_lowest(requests, ring[lowest], ring.size)
  }
}

pub spec fn is_circle(links: Links, ring: [Id]) -> Bool {
  every i in 0..ring.size { links.get(ring[i]) == ring.get(around(ring, i + 1)) }
}

// Wraps a position that's less than one lap past the end.
pub spec fn around(ring: [Id], position: Int) -> Int {
  if position < ring.size { position } else { position - ring.size }
}

spec fn position_of_lowest(ids: [Id]) -> Int {
  claim if ids.size > 0 {
    0 <= result < ids.size and every id in ids { ids[result] <= id }
  }

  if ids.size <= 1 { return 0 }
  last = ids.size - 1
  before = position_of_lowest(ids[..last])
  if ids[last] < ids[before] { last } else { before }
}
