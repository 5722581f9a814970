// Works out who follows whom, from whom each person has asked to follow. This only covers people
// who are here, by their own updates. chains.stet sees further, but only above our own leader.

part proofs/following

import ./updates { Id }

// Each follower's id, with the id of the person that they follow.
pub type Follows = Map<Id, Id>

// Whom `id` reaches by going along this many links, if there are that many.
pub spec fn reached(follows: Follows, id: Id, steps: Int) -> Id? {
  if steps <= 0 { return id }
  follows.get(try reached(follows, id, steps - 1))
}

// Says whether `id` gets back to itself in this many steps, and meets no lower id on the way.
pub spec fn circles_as_lowest(follows: Follows, id: Id, steps: Int) -> Bool {
  reached(follows, id, steps) == id
    and every step in 1..steps { reached(follows, id, step) is some(other) and id <= other }
}

pub spec fn is_lowest_in_a_circle(follows: Follows, id: Id) -> Bool {
  any steps: Int { steps >= 1 and circles_as_lowest(follows, id, steps) }
}

// Says that nobody can go along more links than there are, as they could in a circle.
pub spec fn every_chain_ends(follows: Follows) -> Bool {
  every id: Id { reached(follows, id, follows.size + 1) is none }
}

// The head of the chain that `id` is in, which is `id` if they follow nobody.
pub spec fn head_of(follows: Follows, id: Id) -> Id { furthest(follows, id, follows.size) }

// Whom `id` gets to by going along this many links, or as many as there are.
pub spec fn furthest(follows: Follows, id: Id, steps: Int) -> Id {
  if steps <= 0 { return id }
  before = furthest(follows, id, steps - 1)
  follows.get(before) else before
}

// Says that each of these people follows the next.
pub spec fn is_path(follows: Follows, path: [Id]) -> Bool {
  every i in 1..path.size { follows.get(path[i - 1]) == path[i] }
}

// Two people can each ask to follow the other before either hears of it. In such a circle, the one
// with the lowest id stops following, and so leads the rest. This depends on nothing but the
// requests, so every machine that has them gets the same answer.
pub fn without_circles(requests: Follows) -> Follows {
  claim every id: Id {
    result.get(id)
      == if any steps in 1..=requests.size { circles_as_lowest(requests, id, steps) } {
        none
      } else {
        requests.get(id)
      }
  }

  requests.filter((id, _) => not is_lowest_in_circle(requests, id))
}

fn is_lowest_in_circle(requests: Follows, id: Id) -> Bool {
  claim result == any steps in 1..=requests.size { circles_as_lowest(requests, id, steps) }

  var current: Str = id

  // No circle is longer than this, but the walk may enter one that `id` isn't part of.
  for done in 0..requests.size {
    // The walk is `done` links along, and has only met higher ids.
    invariant reached(requests, id, done) == current
    invariant every step in 1..=done { reached(requests, id, step) is some(other) and id < other }

    prove reached(requests, id, done + 1) == requests.get(current)
    current = requests.get(current) else return false
    if current == id { return true }
    if current < id { return false }
  }

  false
}

// Lists the person that `id` follows, then the person that they follow, and so on to the head of
// the chain.
pub fn leaders_of(follows: Follows, id: Id) -> List<Id> {
  proved require every_chain_ends(follows)

  claim result.first() == follows.get(id) and is_path(follows, result)
  claim if result.last() is some(head) { not follows.has(head) }

  var leaders = List<Id>(), current: Str = id
  for done in 0..follows.size {
    invariant leaders.size == done and reached(follows, id, done) == current
    invariant if done == 0 {
      current == id
    } else {
      leaders.first() == follows.get(id) and leaders.last() == current
    }

    current = follows.get(current) else return leaders
    leaders.push(current)
  }

  leaders
}

// Gives each follower the head of their chain. No link is walked twice, so a long chain is cheap.
pub fn heads_of(follows: Follows) -> Map<Id, Id> {
  proved require every_chain_ends(follows)

  claim every id: Id { (result.get(id) else id) == head_of(follows, id) }

  proof heads_are_shared(follows)
  var heads = Map<Id, Id>(), walked = List<Str>()
  for id, _ in follows {
    invariant every follower, head in heads { head == head_of(follows, follower) }
    invariant every follower, _ in follows { _rest.has(follower) or heads.has(follower) }

    var current: Str = id
    while not heads.has(current) and follows.get(current) is some(leader) {
      invariant head_of(follows, current) == head_of(follows, id)
      invariant every follower in walked { head_of(follows, follower) == head_of(follows, id) }
      invariant current == id or walked.has(id)

      walked.push(current)
      current = leader
    }

    head: Id = heads.get(current) else current
    for follower in walked { heads[follower] = head }
    walked.clear()
  }

  heads
}
