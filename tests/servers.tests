// Only Ann's windows may present, and the server does as the README says.

import random
import tagalong { History, Known, Summons, Update }
import ./harness { Scene }
import ./helpers { due, join, slide }

// It either calls `vet`, or does what the README says for a server in another language.
type Server { calls_vet: Bool, trusted: History = Map() }

fn Server.pass_on(edit self, sender: Str, update: Update) -> Update? {
  if update.from != sender { return none }
  may_present = sender.starts_with("ann")
  if @calls_vet { return tagalong.vet(update, may_present, edit @trusted) }

  var passed = copy update
  if may_present {
    for id, known in update.history {
      is_news = @trusted.get(id).map(kept => standing(known) > standing(kept)) else true
      if is_news { @trusted[id] = known }
    }
  } else {
    passed.history = @trusted
    if edit passed.presence is :here(state) and state.role is :presenting(_) { state.role = :free }
  }

  passed
}

fn standing(known: Known) -> (Int, Bool) { (known.summons.serial, known.is_taken_over) }

type Hall { scene: Scene, server: Server }

fn Hall.run_to(edit self, time: Duration, lie: fn(edit Update) = keep) {
  @scene.run_to(time, update => {
    var sent = copy update
    if update.from == "bo" { lie(edit sent) }
    @server.pass_on(update.from, sent)
  })
}

fn keep(edit _update: Update) {}

// Her first window summons at 1 s and dies at 5 s. Her second opens then, and summons at 7 s.
fn after_reload(first: Str, second: Str, calls_vet: Bool) -> Hall {
  var hall = Hall { scene: Scene.new("{first} bo cy"), server: Server { calls_vet } }
  hall.run_to(1s)
  hall.scene.room(first).summon()
  hall.run_to(5s)
  hall.scene.rooms[0] = join(second)
  hall.run_to(7s)
  hall.scene.room(second).pan(1000.0, 0.0)
  hall.scene.room(second).summon()
  hall.run_to(10s)
  hall
}

test "a presenter who reloads gets the room back through the server" {
  (first, second) = each(("ann-1", "ann-2"), ("ann-2", "ann-1"))
  var hall = after_reload(first, second, calls_vet: each(true, false))
  hall.scene.expect_all_with(second, at: 1800.0)
  hall.run_to(20s)
  hall.scene.room(second).stop_presenting()
  for time in [22s, 60s] {
    hall.run_to(time)
    hall.scene.expect_all_with(none, at: 1800.0)
  }
}

test "a false history doesn't end her talk" {
  var hall = after_reload("ann-1", "ann-2", calls_vet: each(true, false))
  hall.run_to(12s)
  has_later_summons = each(false, true)
  hall.run_to(15s, update => {
    edit known = update.history.get("ann-2") else panic("Bo has heard her")
    if has_later_summons { known.summons.serial += 1 } else { known.is_taken_over = true }
  })

  hall.scene.expect_all_with("ann-2", at: 1800.0)
}

fn any_lie(edit update: Update, edit rng: random.Rng) {
  numbers = [0, 1, 2, 9, Int.max_value()]
  summons = Summons { serial: numbers[rng.below(5)], rank: numbers[rng.below(5)] }
  maker = if rng.below(4) == 0 { "bo" } else { "ann-{rng.below(6)}" }
  update.history[maker] = Known { summons, is_taken_over: rng.below(2) == 0 }
  if rng.below(8) == 0 { update.from = maker }
  if edit update.presence is :here(state) and rng.below(2) == 0 {
    state.role = :presenting(summons)
  }
}

// Ann's windows open one by one, in any order of id, each after the last has died.
test "whatever Bo sends, the room comes to each of Ann's windows, and stays until she stops" (
  seed: u32,
  calls_vet: Bool,
) {
  var rng = random.new(seed), numbers: List<Int> = [0, 1, 2, 3, 4, 5]
  var hall = Hall { scene: Scene.new("ann bo cy"), server: Server { calls_vet } }
  hall.scene.setup.tick = 100ms
  rng.shuffle(edit numbers)
  for number in numbers {
    id = "ann-{number}"
    hall.scene.rooms[0] = join(id)
    hall.scene.room(id).look_at(slide(1800.0, 450.0))
    if rng.below(2) == 0 {
      for edit room in hall.scene.rooms[1..] { room.pan(100.0, 0.0) }
    }

    hall.run_to(hall.scene.now + rng.below(3) * 1s, update => any_lie(edit update, edit rng))
    for _ in 0..=rng.below(3) { hall.scene.room(id).summon() }
    hall.run_to(hall.scene.now + 3s, update => any_lie(edit update, edit rng))
    hall.scene.expect_all_with(id, at: 1800.0)
    if rng.below(3) > 0 { continue }

    hall.scene.room(id).stop_presenting()
    hall.run_to(hall.scene.now + 1s, update => any_lie(edit update, edit rng))
    hall.scene.expect_all_with(none, at: 1800.0)
  }
}

test "vet passes on the summons of a presenter whose updates have no history" {
  var ann = join("ann"), bo = join("bo"), trusted = History()
  ann.summon()
  _ = tagalong.vet(Update { ..due(edit ann, 0s), history: Map() }, true, edit trusted)
  expect tagalong.vet(due(edit bo, 0s), false, edit trusted).history.has("ann")
}
