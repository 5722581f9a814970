// Following carries on after a lost connection.

import tagalong { Frame, Room }
import ./harness { Scene, Setup, meet }
import ./helpers { due, expect_at, follows, frame_after_hearing, join, phone, slide, tell }

// Where each person is in a list of rooms.
const ann = 0
const bo = 1
const cy = 2

// It's 1 s, and this person will be cut off from 2 s.
fn before_a_cut(cut_off: Str, cut_ends: Duration = 40s) -> Scene {
  var scene = Scene {
    rooms: meet("ann bo cy"),
    setup: Setup { takes_turns: true, reads_frames: true },
  }

  scene.cut_off(cut_off, 2s, cut_ends)
  scene.run_to(1s)
  scene
}

// Ann pans 1000 to the right, in time for the exchange at 10 s.
fn ann_pans_during_the_cut(edit scene: Scene) {
  scene.run_to(10s - scene.setup.tick)
  scene.room("ann").pan(1000.0, 0.0)
}

fn bo_chooses_ann(cut_off: Str, cut_ends: Duration = 40s) -> Scene {
  var scene = before_a_cut(cut_off, cut_ends)
  scene.room("bo").follow("ann")
  ann_pans_during_the_cut(edit scene)
  scene
}

fn ann_summons(cut_off: Str, cy_chooses_her: Bool = false) -> Scene {
  var scene = before_a_cut(cut_off)
  scene.room("ann").summon()
  scene.run_to(1500ms)
  if cy_chooses_her { scene.room("cy").follow("ann") }
  ann_pans_during_the_cut(edit scene)
  scene
}

fn expect_waiting(frame: Frame, id: Str) {
  expect frame.waiting_for == id and frame.leaders.is_empty()
  expect frame.camera.view.center == slide(800.0, 450.0).center
}

test "a follower who is cut off waits, and then travels to their leader" {
  set_time_limit(120s)
  cut_ends = each(40s, 1h + 2s)
  var scene = bo_chooses_ann(cut_off: "bo", cut_ends)
  expect_at(scene.frame_at(20s, "bo"), 800.0, "ann")
  var frame = scene.frame_at(35s, "bo")
  while not frame.people.any(person => person.id == "ann") {
    expect_waiting(frame, "ann")
    frame = scene.frame_at(scene.now + 20ms, "bo")
  }

  expect scene.now >= cut_ends
  expect frame.leaders == ["ann"] and frame.waiting_for is none and not frame.is_settled
  expect frame.camera.view == slide(800.0, 450.0)
  expect scene.frame_at(scene.now + 200ms, "bo").camera.view == slide(1300.0, 450.0)
  expect_at(scene.frame_at(cut_ends + 2s, "bo"), 1800.0, "ann")
  expect follows(scene.frame_at(cut_ends + 2s, "ann")) == "bo>ann"
}

test "a goodbye ends a wait, even if an earlier update then arrives" {
  var scene = bo_chooses_ann(cut_off: "bo")
  scene.run_to(35s)
  scene.room("ann").pan(1.0, 0.0)
  earlier = due(edit scene.rooms[ann], 35500ms)
  expect_waiting(scene.frame_at(36s, "bo"), "ann")
  goodbye = scene.room("ann").leave(36s)
  scene.run_to(40s)

  // It makes no difference if the earlier one comes just ahead of the goodbye too.
  if each(false, true) { scene.room("bo").receive(earlier, 40s) }
  scene.room("bo").receive(goodbye, 40s)
  expect_at(scene.frame_at(40s, "bo"), 800.0)
  scene.room("bo").receive(earlier, 40s)
  expect_at(scene.frame_at(42s, "bo"), 800.0)
}

test "a goodbye starts no wait" {
  var scene = bo_chooses_ann(cut_off: "cy")
  scene.run_to(36s)
  goodbye = scene.room("ann").leave(36s)
  scene.room("bo").receive(goodbye, 36s)
  while scene.now < 70s { expect_at(scene.frame_at(scene.now + 20ms, "bo"), 1800.0) }
}

test "someone else's goodbye, or a choice that's refused, doesn't end a wait" {
  var scene = bo_chooses_ann(cut_off: "ann")
  scene.run_to(35s)
  goodbye = scene.room("cy").leave(35s)
  scene.room("bo").receive(goodbye, 35s)
  expect scene.room("bo").follow(each("ann", "cy")) fails :not_here
  expect_waiting(scene.frame_at(36s, "bo"), "ann")
  expect_at(scene.frame_at(42s, "bo"), 1800.0, "ann")
}

// Bo is waiting for Ann at 35 s, and Cy is far below them.
fn with_cy_elsewhere() -> Scene {
  var scene = before_a_cut(cut_off: "ann")
  scene.room("bo").follow("ann")
  scene.room("cy").look_at(slide(800.0, 3000.0))
  ann_pans_during_the_cut(edit scene)
  expect_waiting(scene.frame_at(35s, "bo"), "ann")
  scene
}

test "choosing someone else ends a wait" {
  var scene = with_cy_elsewhere()
  scene.room("bo").follow("cy")
  expect scene.frame_at(36s, "bo").waiting_for is none
  expect_at(scene.frame_at(42s, "bo"), 800.0, "cy", y: 3000.0)
}

test "someone else's summons ends a wait for good" {
  var scene = with_cy_elsewhere()
  scene.room("cy").summon()
  expect scene.frame_at(36s, "bo").waiting_for is none
  scene.run_to(38s)
  scene.room("cy").stop_presenting()
  expect_at(scene.frame_at(42s, "bo"), 800.0, y: 3000.0)
}

test "presenting ends a wait" {
  var scene = with_cy_elsewhere()
  scene.room("bo").summon()
  expect scene.frame_at(36s, "bo").waiting_for is none
  frame = scene.frame_at(42s, "bo")
  expect_at(frame, 800.0)
  expect frame.presenter == "bo" and follows(frame) == "ann>bo cy>bo"
}

test "a pan ends a wait, even if the leader was heard earlier in the same frame" {
  var scene = bo_chooses_ann(cut_off: "bo")
  expect_waiting(scene.frame_at(35s, "bo"), "ann")
  if each(false, true) { tell(edit scene.rooms[ann], edit scene.rooms[bo], 36s) }
  match each(0..4) {
    0 => scene.room("bo").pan(0.0, 0.0)
    1 => scene.room("bo").zoom(2.0, 800.0, 450.0)
    2 => scene.room("bo").look_at(slide(800.0, 450.0))
    else => scene.room("bo").stop_following()
  }

  for time in [36s, 42s] { expect_at(scene.frame_at(time, "bo"), 800.0) }
}

test "in a chain, only the person just behind waits" {
  var scene = before_a_cut(cut_off: "ann")
  scene.room("bo").follow("ann")
  scene.room("cy").follow("bo")
  ann_pans_during_the_cut(edit scene)
  expect_waiting(scene.frame_at(35s, "bo"), "ann")
  expect_at(scene.frame_at(35s, "cy"), 800.0, "bo")
  expect_at(scene.frame_at(42s, "bo"), 1800.0, "ann")
  expect_at(scene.frame_at(42s, "cy"), 1800.0, "bo ann")
}

test "pointing and resizing don't end a wait" {
  var scene = bo_chooses_ann(cut_off: "bo")
  scene.run_to(34s)
  scene.room("bo").point_at(10.0, 10.0, 34s)
  scene.room("bo").resize(phone)
  waiting = scene.frame_at(35s, "bo")
  expect_waiting(waiting, "ann")
  back = scene.frame_at(42s, "bo")
  expect_at(back, 1800.0, "ann")
  expect waiting.camera.zoom() == 1.0 and back.camera.zoom() == 0.25
}

test "a circle that the end of a wait closes is broken at its lowest id" {
  var rooms = meet(each("ann bo", "bo ann"))
  rooms[1].follow(rooms[0].id)
  expect_waiting(rooms[1].frame(30s), rooms[0].id)
  tell(edit rooms[1], edit rooms[0], 30s)
  rooms[0].follow(rooms[1].id)
  tell(edit rooms[0], edit rooms[1], 30s)
  tell(edit rooms[1], edit rooms[0], 31s)
  for edit room in rooms {
    frame = room.frame(31s)
    expect follows(frame) == "bo>ann" and frame.waiting_for is none
  }
}

test "an audience waits for its presenter, and then each follows as they did before" {
  var scene = ann_summons(cut_off: "ann", cy_chooses_her: true)
  for id in ["bo", "cy"] {
    frame = scene.frame_at(35s, id)
    expect_waiting(frame, "ann")
    expect frame.people.size == 2 and follows(frame) == "" and frame.presenter is none
  }

  for id in ["bo", "cy"] { expect_at(scene.frame_at(42s, id), 1800.0, "ann") }
  scene.run_to(43s)
  scene.room("ann").stop_presenting()
  scene.run_to(44s)
  scene.room("ann").pan(1000.0, 0.0)
  expect_at(scene.frame_at(46s, "bo"), 1800.0)
  expect_at(scene.frame_at(46s, "cy"), 2800.0, "ann")
}

test "a talk that ended during the cut never moves someone who was summoned to it" {
  var scene = ann_summons(cut_off: "bo")
  expect_waiting(scene.frame_at(35s, "bo"), "ann")
  scene.run_to(36s)
  scene.room("ann").stop_presenting()
  while scene.now < 42s {
    frame = scene.frame_at(scene.now + 20ms, "bo")
    expect frame.leaders.is_empty() and frame.camera.view == slide(800.0, 450.0)
  }

  expect_at(scene.frame_at(42s, "bo"), 800.0)
}

test "hearing of a takeover ends the wait of the summoned, but not of those who chose" {
  // Zed's talk is over before anyone hears of it.
  var scene = ann_summons(cut_off: "ann", cy_chooses_her: true), zed = join("zed")
  scene.run_to(each(20s, 35s))
  tell(edit scene.rooms[cy], edit zed, scene.now + 1s)
  zed.summon()
  zed.stop_presenting()
  tell(edit zed, edit scene.rooms[cy], scene.now)
  expect_at(scene.frame_at(38s, "bo"), 800.0)
  expect_waiting(scene.frame_at(38s, "cy"), "ann")
  expect_at(scene.frame_at(42s, "bo"), 800.0)
  expect_at(scene.frame_at(42s, "cy"), 1800.0, "ann")
}

test "a presenter who summons again during the cut gets everyone back, each as they were" {
  var scene = ann_summons(cut_off: "ann", cy_chooses_her: true)
  scene.run_to(35s)
  scene.room("ann").summon()
  expect follows(scene.frame_at(42s, "ann")) == "bo>ann cy>ann"
  scene.room("ann").stop_presenting()
  expect follows(scene.frame_at(43s, "ann")) == "cy>ann"
}

test "a pan or a goodbye ends the wait of someone who was summoned" {
  var scene = ann_summons(cut_off: "bo")
  expect_waiting(scene.frame_at(35s, "bo"), "ann")
  if each(false, true) {
    scene.room("bo").pan(0.0, 0.0)
  } else {
    goodbye = scene.room("ann").leave(35s)
    scene.room("bo").receive(goodbye, 35s)
  }

  for time in [35s, 42s] { expect_at(scene.frame_at(time, "bo"), 800.0) }
}

test "the end of a talk counts, even if the presenter times out before the next frame" {
  var rooms = meet("ann bo")
  rooms[ann].summon()
  tell(edit rooms[ann], edit rooms[bo], 0s)
  expect rooms[bo].frame(0s).leaders == ["ann"]
  if each(false, true) { expect_waiting(rooms[bo].frame(30s), "ann") }
  rooms[ann].stop_presenting()
  tell(edit rooms[ann], edit rooms[bo], 31s)
  expect_at(rooms[bo].frame(70s), 800.0)
}

// Cy follows Ann. He last hears her at 0 s, and at 500 ms hears a summons of Bo's that loses to
// hers.
fn with_a_losing_summons(has_chosen: Bool) -> List<Room> {
  var rooms = meet("ann bo cy")
  rooms[ann].summon()
  tell(edit rooms[ann], edit rooms[cy], 0s)
  if has_chosen { rooms[cy].follow("ann") }
  expect rooms[cy].frame(0s).leaders == ["ann"]
  rooms[bo].look_at(slide(800.0, 3000.0))
  rooms[bo].summon()
  tell(edit rooms[bo], edit rooms[cy], 500ms)
  rooms
}

test "a summons that had lost doesn't take a follower just because the winner times out first" {
  var rooms = with_a_losing_summons(has_chosen: each(false, true))
  for time in [30s, 30200ms, 31s] { expect_waiting(rooms[cy].frame(time), "ann") }
  tell(edit rooms[ann], edit rooms[bo], 40s)
  for who in [bo, ann] {
    rooms[cy].receive(due(edit rooms[who], 41s), 41s)
    _ = rooms[cy].frame(41s)
  }

  expect_at(rooms[cy].frame(42s), 800.0, "ann")
}

test "nor does it take them from someone else, who times out later" {
  var rooms = meet("ann bo cy"), di = join("di")
  for who in [ann, bo] { rooms[who].summon() }
  tell(edit rooms[ann], edit rooms[cy], 0s)
  tell(edit di, edit rooms[cy], 500ms)
  rooms[cy].follow("di")
  tell(edit rooms[bo], edit rooms[cy], 500ms)
  expect rooms[cy].frame(30s).leaders == ["di"]
  expect_waiting(rooms[cy].frame(31s), "di")
}

test "it does take them once its maker is heard again" {
  var rooms = with_a_losing_summons(has_chosen: each(false, true))
  expect_waiting(rooms[cy].frame(30s), "ann")
  tell(edit rooms[bo], edit rooms[cy], 30200ms)
  expect rooms[cy].frame(30200ms).leaders == ["bo"]
  expect_at(rooms[cy].frame(31s), 800.0, "bo", y: 3000.0)
}

test "a summons that was declined doesn't end a wait" {
  var rooms = meet("ann bo cy")
  for who in [bo, ann] {
    rooms[cy].stop_following()
    rooms[who].summon()
    rooms[cy].receive(due(edit rooms[who], 0s), 0s)
  }

  expect rooms[cy].frame(0s).leaders == ["ann"]
  for time in [20s, 30s, 40s] {
    tell(edit rooms[bo], edit rooms[cy], time)
    _ = rooms[cy].frame(time)
  }

  expect_waiting(rooms[cy].frame(40s), "ann")
  tell(edit rooms[ann], edit rooms[cy], 41s)
  expect_at(rooms[cy].frame(41s), 800.0, "ann")
}

// Bo pans 1000 to the right, and he and Ann both summon, so that hers wins the tie.
fn with_a_tie() -> List<Room> {
  var rooms = meet("ann bo cy")
  rooms[bo].pan(1000.0, 0.0)
  for who in [ann, bo] { rooms[who].summon() }
  rooms
}

test "a summons that had lost takes someone with no leader as soon as the winner times out" {
  var rooms = with_a_tie()
  _ = frame_after_hearing(edit rooms, cy, ann, 1s)
  rooms[cy].pan(0.0, 0.0)
  _ = frame_after_hearing(edit rooms, cy, bo, 2s)
  before = rooms[cy].frame(30_999ms)
  expect before.presenter == "ann" and before.leaders.is_empty()
  after = rooms[cy].frame(31s)
  expect after.presenter == "bo" and after.leaders == ["bo"]
  expect_at(rooms[cy].frame(31_400ms), 1800.0, "bo")
}

test "a summons that had lost ends a wait if its maker is heard just as the winner times out" {
  var rooms = with_a_tie()
  _ = frame_after_hearing(edit rooms, cy, ann, 1s)
  _ = frame_after_hearing(edit rooms, cy, bo, 2s)
  waiting = rooms[cy].frame(31s)
  expect waiting.presenter == "bo" and waiting.waiting_for == "ann"
  taken = frame_after_hearing(edit rooms, cy, bo, 31s)
  expect taken.leaders == ["bo"] and taken.waiting_for is none
}

test "a summons that had lost ends a wait, even if it has pulled that person once already" {
  var rooms = with_a_tie()
  expect frame_after_hearing(edit rooms, cy, bo, 1s).leaders == ["bo"]
  expect frame_after_hearing(edit rooms, cy, ann, 2s).leaders == ["ann"]
  _ = frame_after_hearing(edit rooms, cy, bo, 20s)
  expect rooms[cy].frame(32s).waiting_for == "ann"
  expect frame_after_hearing(edit rooms, cy, bo, 33s).leaders == ["bo"]
}
