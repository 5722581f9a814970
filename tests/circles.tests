// Circles among people who don't all hear one another.

import random
import tagalong { Link }
import ./harness { Cut, Scene, exchange, meet, run }
import ./helpers { due, expect_at, join, phone }

// Bo has a phone.
fn with_cuts(ids: Str, take cuts: List<Cut>) -> Scene {
  var scene = Scene.new(ids)
  scene.setup.cuts = cuts
  scene.room("bo") = join("bo", phone)
  scene
}

fn with_ann_and_cy_apart() -> Scene {
  with_cuts("ann bo cy di", [Cut { from: "ann", to: "cy" }, Cut { from: "cy", to: "ann" }])
}

test "a request that closes a circle through someone unheard is refused" {
  var scene = with_ann_and_cy_apart()
  scene.ask(1s, "bo", "cy")
  scene.ask(2s, "cy", "di")
  scene.ask(3s, "di", "ann")
  scene.run_to(5s)
  expect scene.room("ann").follow("bo") fails :would_make_circle
  for time in [8s, 120s] {
    scene.run_to(time)
    expect_at(scene.frame("ann"), 800.0)
    expect scene.frame("ann").camera.view.width == 1600.0
  }
}

test "a chain through someone unheard is followed, if it's no circle" {
  var scene = with_ann_and_cy_apart()
  scene.ask(1s, "bo", "cy")
  scene.ask(2s, "cy", "di")
  scene.ask(5s, "ann", "bo")
  scene.run_to(6s)
  scene.room("di").pan(1000.0, 0.0)
  scene.run_to(10s)
  expect_at(scene.frame("ann"), 1800.0, "bo")
  expect scene.frame("ann").camera.view.width.to_fixed(2) == "5688.89"
}

test "a circle that two requests close at once is broken, though nobody asking hears all of it" {
  var scene = with_ann_and_cy_apart()
  scene.ask(1s, "bo", "cy")
  scene.ask(1s, "di", "ann")
  scene.ask(5s, "ann", "bo")
  scene.ask(5s, "cy", "di")
  scene.run_to(8s)
  for (id, leaders) in [("ann", ""), ("bo", "cy di ann"), ("cy", "di"), ("di", "ann")] {
    expect_at(scene.frame(id), 800.0, leaders)
  }

  scene.run_to(10s)
  views = scene.rooms.map(room => room.camera.view)
  while scene.now < 40s {
    scene.run_for(20ms)
    expect scene.rooms.map(room => room.camera.view) == views
  }
}

test "no circle forms when updates are lost in one direction, even before their sender times out" {
  var scene = with_cuts("ann bo cy", [Cut { from: "cy", to: "ann", starts: each(0s, 500ms) }])
  scene.ask(1s, "bo", "cy")
  scene.ask(2s, "cy", "ann")
  scene.ask(5s, "ann", "bo")
  for time in [8s, 35s] {
    scene.run_to(time)
    expect_at(scene.frame("ann"), 800.0)
    expect scene.frame("ann").camera.view.width == 1600.0
  }
}

// Who really follows whom, going by each person's own frame.
fn real_leaders(edit scene: Scene) -> Map<Text, Text> {
  var leaders = Map<Text, Text>()
  for id in scene.rooms.map(room => room.id) {
    if scene.frame(id).leaders.first() is some(leader) { leaders[id] = leader }
  }

  leaders
}

fn expect_no_circle_and_rest(edit scene: Scene) {
  leaders = real_leaders(edit scene)
  for id, _ in leaders {
    var current: Text? = id
    for _ in scene.rooms { current = leaders.get(current else break) }
    expect current is none
  }

  views = scene.rooms.map(room => room.camera.view)
  scene.run_for(2s)
  expect scene.rooms.map(room => room.camera.view) == views and real_leaders(edit scene) == leaders
}

// Three to six people in a random order. Each hears the next, and half of the other directions are
// lost for good, some from the start.
fn half_deaf_circle(edit rng: random.Rng) -> Scene {
  var ids = "ann bo cy di ed flo".words().map(id => copy id)
  ids.truncate(3 + rng.below(4))
  rng.shuffle(edit ids)
  var cuts = List<Cut>()
  for index, to in ids {
    for from in ids {
      if from == ids[(index + 1) % ids.size] or rng.below(2) == 0 { continue }
      cuts.push(Cut { from, to, starts: rng.below(3) * 1s })
    }
  }

  var scene = with_cuts(ids.join(" "), cuts)
  scene.setup.tick = 100ms
  scene.run_to(1s)
  scene
}

test "a circle loses just one link: one that was refused, or else its lowest id's" (seed: u32) {
  var rng = random.new(seed), scene = half_deaf_circle(edit rng)
  ids = scene.rooms.map(room => room.id)
  var order = List.filled_by(ids.size, index => index), head: Text = "ann"
  rng.shuffle(edit order)
  for index in order {
    scene.run_for(rng.below(3) * 200ms)
    scene.rooms[index].follow(ids[(index + 1) % ids.size]) catch _ { head = ids[index] }
  }

  scene.run_for(3s)
  leaders = real_leaders(edit scene)
  expect ids.filter(id => not leaders.has(id)) == [head]
  scene.run_for(2s)
  expect_no_circle_and_rest(edit scene)
}

// What was last heard over a lost link may be out of date until the timeout.
test "whatever people did, and whoever they can't hear, no circle lasts and views rest" (
  seed: u32,
) {
  var rng = random.new(seed), scene = half_deaf_circle(edit rng)
  ids = scene.rooms.map(room => room.id)
  for _ in 0..40 {
    scene.run_for(rng.below(2) * 100ms)
    who = rng.below(ids.size)
    match rng.below(20) {
      0 => scene.rooms[who].summon()
      1..=2 => scene.rooms[who].pan(100.0, 0.0)
      3..=6 => scene.rooms[who].follow(ids[rng.below(ids.size)]) catch _ {}
      else => scene.rooms[who].follow(ids[(who + 1) % ids.size]) catch _ {}
    }
  }

  scene.run_to(37s)
  expect_no_circle_and_rest(edit scene)
}

test "news of a link is passed on at once, and adds no updates while nothing changes" {
  var rooms = meet("ann bo cy")
  rooms[2].follow("bo")
  run(edit rooms, 0s, 500ms)
  rooms[1].follow("ann")
  exchange(edit rooms, 520ms)
  expect due(edit rooms[2], 540ms).chain["bo"].leader == "ann"

  var sent = 0
  for ms in 560..=3540 by 20 {
    rooms[0].point_at(F64(ms), 0.0, ms * 1ms)
    if rooms[0].next_update(ms * 1ms) is some(update) { rooms[2].receive(update, ms * 1ms) }
    if rooms[2].next_update(ms * 1ms) is not none { sent += 1 }
  }

  expect sent == 3
}

test "a link that's passed on doesn't count once we've heard that it's over" {
  // Bo has heard that Cy follows Ann. Only Ann hears him stop, or leave.
  var rooms = meet("ann bo cy")
  rooms[1].follow("cy")
  rooms[2].follow("ann")
  run(edit rooms, 0s, 1s)
  rooms[2].stop_following()
  last = if each(false, true) { rooms[2].leave(1s) } else { due(edit rooms[2], 1s) }
  rooms[0].receive(last, 1s)
  rooms[0].follow("bo")
  run(edit rooms[..2], 1s, 5s)
  expect rooms[0].frame(5s).leaders.first() == "bo"
}

test "a leader's own link is the one in their role, whatever their chain says" {
  var ann = join("ann"), bo = join("bo")
  bo.summon()
  var forged = due(edit bo, 0s)
  forged.chain["bo"] = Link { leader: "ann", sequence: 99, heard_ms: 0 }
  ann.receive(forged, 0s)
  expect ann.frame(0s).leaders == ["bo"]
}

test "a link that's made up by anyone but our leader counts for nothing" {
  var rooms = meet("ann bo cy")
  rooms[0].follow("bo")
  rooms[2].follow("bo")
  var forged = due(edit rooms[2], 0s)
  forged.chain["bo"] = Link { leader: "ann", sequence: 99, heard_ms: 0 }
  rooms[0].receive(forged, 0s)
  expect rooms[0].frame(0s).leaders == ["bo"]
}
