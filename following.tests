// Reads "ab bc" as: a follows b, and b follows c.
fn follows(pairs: Str) -> Follows {
  Map.of_pairs(pairs.words().map(pair => (copy pair[..1], copy pair[1..])))
}

expect without_circles(follows("ab bc dc")) == follows("ab bc dc")
expect without_circles(follows("aa")) == follows("")
expect without_circles(follows("ba ab")) == follows("ba")
expect without_circles(follows("ac cd db bc")) == follows("ac cd db")
expect without_circles(follows("ab ba dc cd")) == follows("ba dc")

expect leaders_of(follows("cd ab bc"), "a") == ["b", "c", "d"]
expect leaders_of(follows("cd ab bc"), "d").is_empty()

expect heads_of(follows("cd ab bc ec xy")) == follows("ad bd cd ed xy")

// The plain version finds all that each person reaches, by adding to a set until it can't grow.
fn reached_from(requests: Follows, id: Id) -> Set<Id> {
  var reached = Set<Id>()
  for _ in 0..=requests.size {
    for follower, leader in requests {
      if follower == id or reached.has(follower) { reached.add(leader) }
    }
  }

  reached
}

test "among five people, only the lowest id in each circle is let go, in any order" {
  ids: List<Id> = ["a", "b", "c", "d", "e"]
  for choices in 0..6.pow(5) {
    var requests = Follows()
    for index, id in ids {
      if ids.get(choices / 6.pow(index) % 6) is some(leader) { requests[id] = leader }
    }

    kept = without_circles(requests)
    backward = Map.of(requests.entry_list().reversed(), entry => (entry.key, entry.value))
    expect without_circles(backward) == kept
    heads = heads_of(kept)
    for id in ids {
      is_let_go = reached_from(requests, id).keys().min() == id
      expect kept.get(id) == if is_let_go { none } else { requests.get(id) }
      expect not reached_from(kept, id).has(id)
      expect Set.of(leaders_of(kept, id)) == reached_from(kept, id)
      expect heads.get(id) == leaders_of(kept, id).last()
    }
  }
}
