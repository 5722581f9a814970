// A window opens in the middle of a talk, and summons.

import ./harness { Cut, Scene }
import ./helpers { expect_at, join }

fn Scene.pan_and_summon(edit self, id: Str) {
  @room(id).pan(1000.0, 0.0)
  @room(id).summon()
}

test "a presenter who reloads and summons at once takes over from her dead window for good" {
  id = each("ann-2", "ann-8")
  var scene = Scene.new("ann-5 bo cy")
  scene.run_to(1s)
  scene.room("ann-5").summon()
  scene.run_to(5s)
  _ = scene.rooms.remove(0)
  scene.run_to(7s)
  scene.rooms.push(join(id))
  scene.pan_and_summon(id)
  scene.run_to(10s)
  scene.expect_all_with(id, at: 1800.0)
  scene.run_to(20s)
  scene.room(id).stop_presenting()
  for time in [22s, 60s] {
    scene.run_to(time)
    scene.expect_all_with(none, at: 1800.0)
  }
}

test "a summons that's made on opening takes over for good from a presenter who is cut off" {
  id = each("ann", "zed")
  var scene = Scene.new("bo cy")
  scene.cut_off("bo", 2s, 120s)
  scene.run_to(1s)
  scene.room("bo").summon()
  scene.run_to(40s)
  scene.rooms.push(join(id))
  scene.pan_and_summon(id)
  scene.run_to(100s)
  scene.room(id).stop_presenting()
  scene.run_to(125s)
  for (who, x) in [(id, 1800.0), ("bo", 800.0), ("cy", 1800.0)] {
    expect scene.frame(who).presenter is none
    expect_at(scene.frame(who), x)
  }
}

test "two who summon on opening, and can't hear each other, take over from each other" {
  var scene = Scene.new("ann bo cy")
  scene.setup.cuts = [Cut { from: "ann", to: "bo" }, Cut { from: "bo", to: "ann" }]
  for id in ["ann", "bo"] { scene.pan_and_summon(id) }
  scene.run_to(3s)
  scene.expect_all_with(none, at: 1800.0)
  scene.room("bo").summon()
  scene.run_to(4s)
  expect_at(scene.frame("cy"), 1800.0, "bo")
}
