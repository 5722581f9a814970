// Circles among people who don't all hear one another.

import ./helpers { join, phone }
import ./scenes { Cut, Scene }

// Bo has a phone.
fn with_cuts(ids: Str, take cuts: List<Cut>) -> Scene {
  var scene = Scene { ..Scene.new(ids), cuts }
  scene.room("bo") = join("bo", phone)
  scene
}

fn with_ann_and_cy_apart() -> Scene {
  with_cuts("ann bo cy di", [Cut { from: "ann", to: "cy" }, Cut { from: "cy", to: "ann" }])
}

test "a request that closes a circle through someone unheard is refused" {
  var scene = with_ann_and_cy_apart()
  scene.ask(1s, "bo", "cy")
  scene.ask(2s, "cy", "di")
  scene.ask(3s, "di", "ann")
  scene.run_to(5s)
  expect scene.room("ann").follow("bo") fails :would_make_circle
  for time in [8s, 120s] {
    scene.run_to(time)
    scene.expect_at("ann", 800.0)
    expect scene.frame("ann").camera.view.width == 1600.0
  }
}

test "a chain through someone unheard is followed, if it's no circle" {
  var scene = with_ann_and_cy_apart()
  scene.ask(1s, "bo", "cy")
  scene.ask(2s, "cy", "di")
  scene.ask(5s, "ann", "bo")
  scene.run_to(6s)
  scene.room("di").pan(1000.0, 0.0)
  scene.run_to(10s)
  scene.expect_at("ann", 1800.0, "bo")
  expect scene.frame("ann").camera.view.width.to_fixed(2) == "5688.89"
}

test "a circle that two requests close at once is broken, though nobody asking hears all of it" {
  var scene = with_ann_and_cy_apart()
  scene.ask(1s, "bo", "cy")
  scene.ask(1s, "di", "ann")
  scene.ask(5s, "ann", "bo")
  scene.ask(5s, "cy", "di")
  scene.run_to(8s)
  for (id, leaders) in [("ann", ""), ("bo", "cy di ann"), ("cy", "di"), ("di", "ann")] {
    scene.expect_at(id, 800.0, leaders)
  }

  scene.run_to(10s)
  views = scene.rooms.map(room => room.camera.view)
  while scene.now < 40s {
    scene.run_to(scene.now + 20ms)
    expect scene.rooms.map(room => room.camera.view) == views
  }
}

test "no circle forms when updates are lost in one direction, even before their sender times out" {
  var scene = with_cuts("ann bo cy", [Cut { from: "cy", to: "ann", starts: each(0s, 500ms) }])
  scene.ask(1s, "bo", "cy")
  scene.ask(2s, "cy", "ann")
  scene.ask(5s, "ann", "bo")
  for time in [8s, 35s] {
    scene.run_to(time)
    scene.expect_at("ann", 800.0)
    expect scene.frame("ann").camera.view.width == 1600.0
  }
}
