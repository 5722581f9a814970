// Pauses over a circle that may never have existed. Someone sees such a circle when they've missed
// the end of a link.

import random
import tagalong { Room }
import ./harness { Cut, Scene, meet }
import ./helpers { due, expect_at, follows, frame_after_hearing, join, phone, tell }

// Ann follows Cy, who follows Bo. While she's cut off, Cy pans away and Bo follows her.
fn with_ann_cut_off(ann_asks: Duration = 1s) -> Scene {
  var scene = Scene.new("ann bo cy")
  scene.cut_off("ann", 2s)
  scene.ask(1s, "cy", "bo")
  scene.ask(ann_asks, "ann", "cy")
  scene.run_to(3s)
  scene.room("cy").pan(1000.0, 0.0)
  scene.ask(3500ms, "bo", "ann")
  scene
}

fn expect_all_behind_cy(edit scene: Scene) {
  scene.run_for(3s)
  expect_at(scene.frame("ann"), 1800.0, "cy")
  expect_at(scene.frame("bo"), 1800.0, "ann cy")
}

test "a link that ended during a cut doesn't end following, whenever the cut ends" {
  set_time_limit(120s)
  heard_late = each("nobody", "bo", "cy")
  var cut = with_ann_cut_off()
  for ms in 4000..=40_000 by 100 {
    cut.run_to(ms * 1ms)
    var scene = copy cut
    scene.setup.cuts = [Cut { from: heard_late, to: "ann", ends: cut.now + 1s }]
    expect_all_behind_cy(edit scene)
  }
}

test "nor does it if the request was made during the cut" {
  var scene = with_ann_cut_off(ann_asks: 2500ms)
  scene.run_to(5200ms)
  scene.setup.cuts = [Cut { from: "cy", to: "ann", ends: 6200ms }]
  expect_all_behind_cy(edit scene)
}

test "a real circle is broken for good at its lowest id" {
  var scene = Scene.new("ann bo cy")
  for (follower, leader) in [("ann", "cy"), ("cy", "bo"), ("bo", "ann")] {
    scene.ask(1s, follower, leader)
  }

  scene.run_to(4s)
  expect_at(scene.frame("ann"), 800.0)
  expect_at(scene.frame("cy"), 800.0, "bo ann")
  scene.room("cy").pan(1000.0, 0.0)
  scene.run_to(7s)
  expect_at(scene.frame("ann"), 800.0)
}

// Ann has heard Bo again, but not Cy.
fn with_ann_paused() -> Scene {
  var scene = with_ann_cut_off()
  scene.run_to(5s)
  scene.setup.cuts = [Cut { from: "cy", to: "ann" }]
  scene.run_to(7s)
  scene
}

test "in a pause, the view stays put, and everyone sees us follow nobody" {
  var scene = with_ann_paused()
  expect_at(scene.frame("ann"), 800.0)
  expect follows(scene.frame("cy")) == "bo>ann"
}

test "a pause outlasts a resize, and turns into a wait if the leader times out" {
  var scene = with_ann_paused()
  scene.room("ann").resize(phone)
  scene.run_to(35s)
  expect scene.frame("ann").waiting_for == "cy"
  scene.setup.cuts = []
  expect_all_behind_cy(edit scene)
}

test "a pan or the leader's goodbye ends a pause for good" {
  var scene = with_ann_paused()
  if each(false, true) {
    scene.room("ann").pan(0.0, 0.0)
  } else {
    goodbye = scene.room("cy").leave(7s)
    scene.room("ann").receive(goodbye, 7s)
  }

  scene.setup.cuts = []
  scene.run_to(10s)
  expect_at(scene.frame("ann"), 800.0)
}

test "a circle is real once everyone in it has been heard since it closed, and no sooner" {
  var rooms = meet("ann bo cy")
  for index, leader in ["bo", "cy", "ann"] { rooms[index].follow(leader) }
  tell(edit rooms[1], edit rooms[0], 0s)
  tell(edit rooms[2], edit rooms[0], 100ms)
  expect rooms[0].frame(116ms).leaders.is_empty()

  is_bo_heard_again = each(false, true)
  if is_bo_heard_again { tell(edit rooms[1], edit rooms[0], 1s) }
  expect rooms[0].frame(1s).leaders.is_empty()
  rooms[2].stop_following()
  tell(edit rooms[2], edit rooms[0], 1s)
  expect rooms[0].frame(1s).leaders.is_empty() == is_bo_heard_again
}

test "a link that's passed on is as old as it was, whatever the clocks say" {
  var ann = join("ann"), bo = join("bo"), cy = join("cy"), di = join("di")
  skew = each(0s, 7h)  // Of Bo's clock.
  tell(edit ann, edit di, 0s)
  tell(edit di, edit cy, 0s)
  ann.receive(due(edit bo, skew), 0s)
  ann.follow("bo")
  di.follow("ann")
  cy.follow("di")
  bo.receive(due(edit cy, 1s), skew + 1s)
  bo.follow("cy")

  // Ann only hears of Cy's link from Bo, a second after he did.
  ann.receive(due(edit bo, skew + 2s), 2s)
  tell(edit di, edit ann, 2s)
  expect ann.frame(2s).leaders.is_empty()

  is_cy_heard_again = each(false, true)
  if is_cy_heard_again { bo.receive(due(edit cy, 3s), skew + 3s) }
  ann.receive(due(edit bo, skew + 4s), 4s)
  expect ann.frame(4s).leaders.is_empty()
  di.stop_following()
  tell(edit di, edit ann, 4s)
  expect ann.frame(4s).leaders.is_empty() == is_cy_heard_again
}

// Ann follows Bo, who follows Cy, who follows her. She has heard each of them once since.
fn with_a_circle_heard_once() -> List<Room> {
  var rooms = meet("ann bo cy di")
  for index, leader in ["bo", "cy", "ann"] { rooms[index].follow(leader) }
  _ = frame_after_hearing(edit rooms, 0, 1, 1s)
  paused = frame_after_hearing(edit rooms, 0, 2, 1100ms)
  expect paused.leaders.is_empty() and paused.waiting_for is none
  rooms
}

test "a circle that changes during a pause has to be heard anew before it's real" {
  var rooms = with_a_circle_heard_once()
  rooms[3].follow("ann")
  _ = frame_after_hearing(edit rooms, 0, 3, 2s)
  rooms[1].follow("di")
  expect frame_after_hearing(edit rooms, 0, 1, 3s).leaders.is_empty()

  is_di_heard_again = each(false, true)
  if is_di_heard_again { _ = frame_after_hearing(edit rooms, 0, 3, 3500ms) }
  rooms[3].stop_following()
  expect frame_after_hearing(edit rooms, 0, 3, 4s).leaders.join(" ")
    == if is_di_heard_again { "" } else { "bo di" }
}

test "a summons ends a pause for good" {
  var rooms = with_a_circle_heard_once()
  rooms[3].summon()
  expect frame_after_hearing(edit rooms, 0, 3, 2s).leaders == ["di"]
  rooms[2].stop_following()
  _ = frame_after_hearing(edit rooms, 0, 2, 3s)
  rooms[3].stop_presenting()
  let_go = frame_after_hearing(edit rooms, 0, 3, 4s)
  expect let_go.leaders.is_empty() and let_go.waiting_for is none
}

test "a request that's refused doesn't end a pause" {
  var rooms = with_a_circle_heard_once()
  expect rooms[0].follow("bo") fails :would_make_circle
  rooms[2].stop_following()
  expect frame_after_hearing(edit rooms, 0, 2, 2s).leaders == ["bo", "cy"]
}

const ids: List<Text> = ["ann", "bo", "cy", "di"]

fn is_above(requests: Map<Text, Text>, id: Str, follower: Str) -> Bool {
  id == follower or (requests.get(follower) is some(leader) and is_above(requests, id, leader))
}

// Nobody asks for the same leader twice, since a link that ends and starts again unheard looks just
// like one that never ended.
test "if the requests never make a circle, each one outlasts any cuts" (seed: u32) {
  var rng = random.new(seed), scene = Scene.new(ids.join(" "))
  scene.setup.tick = 100ms
  for _ in 0..1 + rng.below(4) {
    starts = 1s + rng.below(6000) * 1ms
    ends = starts + rng.below(if rng.below(4) == 0 { 35_000 } else { 6000 }) * 1ms
    who = ids[rng.below(1 + rng.below(4))]
    if rng.below(2) == 0 {
      scene.cut_off(who, starts, ends)
    } else {
      scene.setup.cuts.push(Cut { from: ids[rng.below(4)], to: who, starts, ends })
    }
  }

  var requests = Map<Text, Text>(), asked = Set<(Text, Text)>()
  for _ in 0..60 {
    scene.run_for(rng.below(3) * 100ms)
    (id, leader) = (ids[rng.below(4)], ids[rng.below(4)])
    if id == leader and id != "ann" {
      scene.room(id).pan(100.0, 0.0)
      _ = requests.swap_remove(id)
    } else if not is_above(requests, id, leader) and not asked.has((id, leader)) {
      scene.room(id).follow(leader) catch _ { continue }
      requests[id] = leader
      asked.add((id, leader))
    }
  }

  for time in scene.setup.cuts.map(cut => cut.ends) { scene.run_to(time) }
  scene.run_for(2s)
  for id in ids { expect scene.frame(id).leaders.first() == requests.get(id) }
}
