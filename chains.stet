// Works out who follows whom, from whom each person has asked to follow.

part proofs/circles

import ./updates { Id }

// Each follower's id, with the id of the person that they follow.
pub type Links = Map<Id, Id>

// Whom `id` reaches by going along this many links, if there are that many.
pub spec fn reached(links: Links, id: Id, steps: Int) -> Id? {
  if steps <= 0 { return id }
  links.get(try reached(links, id, steps - 1))
}

// Says whether `id` gets back to itself in this many steps, and meets no lower id on the way.
pub spec fn circles_as_lowest(links: Links, id: Id, steps: Int) -> Bool {
  reached(links, id, steps) == id
    and every step in 1..steps { reached(links, id, step) is some(other) and id <= other }
}

pub spec fn is_lowest_in_a_circle(links: Links, id: Id) -> Bool {
  any steps: Int { steps >= 1 and circles_as_lowest(links, id, steps) }
}

// Says that nobody can go along more links than there are, as they could in a circle.
pub spec fn every_chain_ends(links: Links) -> Bool {
  every id: Id { reached(links, id, links.size + 1) is none }
}

// The head of the chain that `id` is in, which is `id` if they follow nobody.
pub spec fn head_of(links: Links, id: Id) -> Id { furthest(links, id, links.size) }

// Whom `id` gets to by going along this many links, or as many as there are.
pub spec fn furthest(links: Links, id: Id, steps: Int) -> Id {
  if steps <= 0 { return id }
  before = furthest(links, id, steps - 1)
  links.get(before) else before
}

// Says that each of these people follows the next.
pub spec fn is_path(links: Links, path: [Id]) -> Bool {
  every i in 1..path.size { links.get(path[i - 1]) == path[i] }
}

// Two people can each ask to follow the other before either hears of it. In such a circle, the one
// with the lowest id stops following, and so leads the rest. This depends on nothing but the
// requests, so every machine that has them gets the same answer.
pub fn without_circles(requests: Links) -> Links {
  claim every id: Id {
    result.get(id)
      == if any steps in 1..=requests.size { circles_as_lowest(requests, id, steps) } {
        none
      } else {
        requests.get(id)
      }
  }

  requests.filter((id, _) => not is_lowest_in_circle(requests, id))
}

fn is_lowest_in_circle(requests: Links, id: Id) -> Bool {
  claim result == any steps in 1..=requests.size { circles_as_lowest(requests, id, steps) }

  var current: Str = id

  // No circle is longer than this, but the walk may enter one that `id` isn't part of.
  for done in 0..requests.size {
    // The walk is `done` links along, and has only met higher ids.
    invariant reached(requests, id, done) == current
    invariant every step in 1..=done { reached(requests, id, step) is some(other) and id < other }

    prove reached(requests, id, done + 1) == requests.get(current)
    current = requests.get(current) else return false
    if current == id { return true }
    if current < id { return false }
  }

  false
}

// Lists the person that `id` follows, then the person that they follow, and so on to the head of
// the chain.
pub fn leaders_of(links: Links, id: Id) -> List<Id> {
  proved require every_chain_ends(links)

  claim result.first() == links.get(id) and is_path(links, result)
  claim if result.last() is some(head) { not links.has(head) }

  var leaders = List<Id>(), current: Str = id
  for done in 0..links.size {
    invariant leaders.size == done and reached(links, id, done) == current
    invariant if done == 0 {
      current == id
    } else {
      leaders.first() == links.get(id) and leaders.last() == current
    }

    current = links.get(current) else return leaders
    leaders.push(current)
  }

  leaders
}

// Gives each follower the head of their chain. No link is walked twice, so a long chain is cheap.
pub fn heads_of(links: Links) -> Map<Id, Id> {
  proved require every_chain_ends(links)

  claim every id: Id { (result.get(id) else id) == head_of(links, id) }

  proof heads_are_shared(links)
  var heads = Map<Id, Id>(), walked = List<Str>()
  for id, _ in links {
    invariant every follower, head in heads { head == head_of(links, follower) }
    invariant every follower, _ in links { _rest.has(follower) or heads.has(follower) }

    var current: Str = id
    while not heads.has(current) and links.get(current) is some(leader) {
      invariant head_of(links, current) == head_of(links, id)
      invariant every follower in walked { head_of(links, follower) == head_of(links, id) }
      invariant current == id or walked.has(id)

      walked.push(current)
      current = leader
    }

    head: Id = heads.get(current) else current
    for follower in walked { heads[follower] = head }
    walked.clear()
  }

  heads
}
