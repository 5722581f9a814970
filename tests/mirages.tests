// Circles that never existed, which someone sees because they missed the end of a link.

import ./scenes { Cut, Scene }

// Ann follows Cy, who follows Bo. While she's cut off, Cy pans away and Bo follows her.
fn with_ann_cut_off(ann_asks: Duration = 1s) -> Scene {
  var scene = Scene.new("ann bo cy")
  scene.cut_off("ann", 2s)
  scene.ask(1s, "cy", "bo")
  scene.ask(ann_asks, "ann", "cy")
  scene.run_to(3s)
  scene.room("cy").pan(1000.0, 0.0)
  scene.ask(3500ms, "bo", "ann")
  scene
}

fn expect_all_behind_cy(edit scene: Scene) {
  scene.run_to(scene.now + 3s)
  scene.expect_at("ann", 1800.0, "cy")
  scene.expect_at("bo", 1800.0, "ann cy")
}

test "a link that ended during a cut doesn't end following, whenever the cut ends" {
  set_time_limit(120s)
  heard_late = each("nobody", "bo", "cy")
  var cut = with_ann_cut_off()
  for ms in 4000..=40_000 by 100 {
    cut.run_to(ms * 1ms)
    var scene = Scene { ..cut, cuts: [Cut { from: heard_late, to: "ann", ends: cut.now + 1s }] }
    expect_all_behind_cy(edit scene)
  }
}

test "nor does it if the request was made during the cut" {
  var scene = with_ann_cut_off(ann_asks: 2500ms)
  scene.run_to(5200ms)
  scene.cuts = [Cut { from: "cy", to: "ann", ends: 6200ms }]
  expect_all_behind_cy(edit scene)
}

test "a real circle is broken for good at its lowest id" {
  var scene = Scene.new("ann bo cy")
  for (follower, leader) in [("ann", "cy"), ("cy", "bo"), ("bo", "ann")] {
    scene.ask(1s, follower, leader)
  }

  scene.run_to(4s)
  scene.expect_at("ann", 800.0)
  scene.expect_at("cy", 800.0, "bo ann")
  scene.room("cy").pan(1000.0, 0.0)
  scene.run_to(7s)
  scene.expect_at("ann", 800.0)
}
