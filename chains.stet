// Works out who follows whom, from whom each person has asked to follow.

import ./updates { Id }

// Each follower's id, with the id of the person that they follow.
pub type Links = Map<Id, Id>

// Two people can each ask to follow the other before either hears of it. In such a circle, the one
// with the lowest id stops following, and so leads the rest. This depends on nothing but the
// requests, so every machine that has them gets the same answer.
pub fn without_circles(requests: Links) -> Links {
  requests.filter((id, _) => not is_lowest_in_circle(requests, id))
}

fn is_lowest_in_circle(requests: Links, id: Id) -> Bool {
  var current: Str = id

  // No circle is longer than this, but the walk may enter one that `id` isn't part of.
  for _ in 0..requests.size {
    current = requests.get(current) else return false
    if current == id { return true }
    if current < id { return false }
  }

  false
}

// Lists the person that `id` follows, then the person that they follow, and so on to the head of
// the chain. The links have to come from `without_circles`.
pub fn leaders_of(links: Links, id: Id) -> List<Id> {
  var leaders = List<Id>(), current: Str = id
  for _ in 0..links.size {
    current = links.get(current) else break
    leaders.push(current)
  }

  leaders
}
