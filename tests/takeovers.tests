// One presenter takes over from another. A window goes silent by being left out of `run`.

import tagalong { Room }
import ./harness { exchange, meet, run }
import ./helpers { all_agree, due, join, phone, slide, tell }

// The first room goes silent at 2 s. At 5 s its user opens this window, and at 7 s she summons.
fn come_back_as(id: Str, edit rooms: List<Room>) {
  run(edit rooms, 1s, 2s)
  _ = rooms.remove(0)
  run(edit rooms, 2s, 5s)
  rooms.insert(0, join(id))
  run(edit rooms, 5s, 7s)
  rooms[0].pan(1000.0, 0.0)
  rooms[0].summon()
  run(edit rooms, 7s, 8s)
}

test "a presenter's new window takes over from her dead one, even if the others had panned away" {
  var rooms = meet("ann-1 bo cy")
  run(edit rooms, 0s, 500ms)
  rooms[0].summon()
  run(edit rooms, 500ms, 1s)
  if each(false, true) {
    for edit room in rooms[1..] { room.pan(0.0, 10.0) }
  }

  come_back_as("ann-2", edit rooms)
  all_agree(edit rooms, 8s, "ann-2", "bo>ann-2 cy>ann-2")
  for room in rooms { expect room.camera.view == slide(1800.0, 450.0) }
}

test "a new window takes over from a dead one that had itself taken over" {
  var rooms = meet("ann-2 bo cy")
  rooms[1].summon()
  run(edit rooms, 0s, 500ms)
  rooms[0].summon()
  run(edit rooms, 500ms, 1s)
  come_back_as("ann-1", edit rooms)
  all_agree(edit rooms, 8s, "ann-1", "bo>ann-1 cy>ann-1")
}

test "the lowest id wins if the presenter summons again just as someone else does" {
  var rooms = meet("ann bo cy")
  presenter = each(0, 1)
  rooms[presenter].summon()
  run(edit rooms, 0s, 1s)
  for edit room in rooms[..2] { room.summon() }
  run(edit rooms, 1s, 2s)
  all_agree(edit rooms, 2s, "ann", "bo>ann cy>ann")
}

test "between makers who didn't know of each other, the higher rank wins before the lowest id" {
  // Bo misses Cy's talk, so his summons ranks below Zed's.
  var rooms = meet("bo cy zed")
  rooms[1].summon()
  run(edit rooms[1..], 0s, 1s)
  rooms[0].summon()
  rooms[2].summon()
  run(edit rooms, 1s, 2s)
  all_agree(edit rooms, 2s, "zed", "bo>zed cy>zed")
}

test "a summons ranks above one that was taken over by a lower rank" {
  var rooms = meet("ann-1 zed")
  for _ in 0..3 { rooms[0].summon() }
  run(edit rooms, 0s, 1s)
  rooms[0] = join("ann-2")
  rooms[0].summon()
  run(edit rooms, 1s, 4s)
  all_agree(edit rooms, 4s, "ann-2", "zed>ann-2")

  // Zed's rank is 4, and Bo's is 3.
  rooms[1].summon()
  rooms.push(join("bo"))
  for _ in 0..3 { rooms[2].summon() }
  run(edit rooms, 4s, 5s)
  all_agree(edit rooms, 5s, "zed", "ann-2>zed bo>zed")
}

test "a summons that's made before hearing from anyone works if nobody is presenting" {
  var rooms = meet("ann bo")
  rooms[0].summon()
  run(edit rooms, 0s, 1s)
  rooms[1].summon()
  run(edit rooms, 1s, 2s)
  rooms[1].stop_presenting()
  run(edit rooms, 2s, 3s)
  rooms.push(join("zed"))
  rooms[2].summon()
  run(edit rooms, 3s, 6s)
  all_agree(edit rooms, 6s, "zed", "ann>zed bo>zed")
}

test "all agree after such a summons in the middle of a talk, and the next one takes over" {
  var rooms = meet("ann bo")
  rooms[0].summon()
  run(edit rooms, 0s, 1s)
  rooms.push(join("zed"))
  rooms[2].summon()
  run(edit rooms, 1s, 4s)
  all_agree(edit rooms, 4s, "ann", "bo>ann zed>ann")
  rooms[2].summon()
  run(edit rooms, 4s, 5s)
  all_agree(edit rooms, 5s, "zed", "ann>zed bo>zed")
}

test "a summons that was taken over stays over, and its maker may summon anew" {
  // Ann may or may not have heard from the others when she summons.
  var rooms = if each(true, false) {
    meet("ann bo cy")
  } else {
    [join("ann"), join("bo"), join("cy")]
  }

  rooms[0].summon()
  run(edit rooms, 0s, 2s)
  run(edit rooms[1..], 2s, 3s)
  rooms[1].summon()
  run(edit rooms[1..], 3s, 5s)
  rooms[1].pan(1000.0, 0.0)
  run(edit rooms[1..], 5s, 6s)
  rooms[1].stop_presenting()
  run(edit rooms[1..], 6s, 8s)
  all_agree(edit rooms[1..], 8s, none, "")
  expect rooms[2].camera.view == slide(1800.0, 450.0)

  run(edit rooms[1..], 8s, 9s)
  run(edit rooms, 9s, 12s)
  all_agree(edit rooms, 12s, none, "")
  expect rooms[2].camera.view == slide(1800.0, 450.0)

  rooms[0].summon()
  run(edit rooms, 12s, 13s)
  all_agree(edit rooms, 13s, "ann", "bo>ann cy>ann")
}

test "a goodbye is enough to learn of a takeover from, before or after the old summons arrives" {
  var ann = join("ann"), bo = join("bo"), cy = join("cy")
  ann.summon()
  summons = due(edit ann, 0s)
  bo.receive(summons, 0s)
  bo.summon()
  var mail = [summons, bo.leave(1s)]
  if each(false, true) { mail.reverse() }
  for update in mail { cy.receive(update, 1s) }

  frame = cy.frame(1s)
  expect frame.presenter is none and frame.leaders.is_empty()
}

test "a new window that summons before hearing from anyone takes over from a dead one" {
  var rooms = meet("ann-1 bo cy")
  for _ in 0..each(1, 2) { rooms[0].summon() }
  run(edit rooms, 0s, 2s)
  rooms[0] = join("ann-2")
  rooms[0].summon()
  run(edit rooms, 2s, 5s)
  all_agree(edit rooms, 5s, "ann-2", "bo>ann-2 cy>ann-2")
  rooms[0].stop_presenting()
  run(edit rooms, 5s, 6s)
  all_agree(edit rooms, 6s, none, "")
}

test "the lowest id wins a tie, even if the loser first hears of it from someone else" {
  // Bo waits for good if he had heard from anyone when he summoned, and otherwise for a heartbeat.
  var ann = join("ann"), rooms: List<Room> = [join("bo"), join("cy")]
  (has_heard, ann_is_heard) = each((true, 5s), (false, 900ms))
  if has_heard { exchange(edit rooms, 0s) }
  ann.summon()
  rooms[0].summon()
  tell(edit ann, edit rooms[1], 0s)
  run(edit rooms, 0s, ann_is_heard)
  ann.pan(1.0, 0.0)
  rooms.push(ann)
  run(edit rooms, ann_is_heard, 7s)
  all_agree(edit rooms, 7s, "ann", "bo>ann cy>ann")
}

test "a summons that's made on opening doesn't take over from someone who is here" {
  // Bo has heard Ann, but for a while only hears of her summons from Cy.
  var ann = join("ann"), rooms: List<Room> = [join("bo"), join("cy")]
  rooms[0].summon()
  tell(edit ann, edit rooms[0], 0s)
  ann.summon()
  tell(edit ann, edit rooms[1], 0s)
  run(edit rooms, 0s, 5s)
  rooms.push(ann)
  run(edit rooms, 5s, 7s)
  all_agree(edit rooms, 7s, "ann", "bo>ann cy>ann")
}

test "news of a takeover doesn't wait for a heartbeat, even if its maker has already stopped" {
  var rooms = meet("ann bo")
  rooms[0].summon()
  run(edit rooms, 0s, 100ms)
  rooms[1].stop_following()
  run(edit rooms, 100ms, 200ms)
  rooms[1].summon()
  rooms[1].stop_presenting()
  run(edit rooms, 200ms, 400ms)
  all_agree(edit rooms, 400ms, none, "")
}

test "a resize doesn't carry on toward a summons that was taken over since the last frame" {
  var ann = join("ann"), bo = join("bo"), cy = join("cy")
  ann.pan(1000.0, 0.0)
  ann.summon()
  summons = due(edit ann, 0s)
  bo.receive(summons, 0s)
  cy.receive(summons, 0s)
  expect cy.frame(0s).leaders == ["ann"]
  bo.summon()
  cy.receive(bo.leave(1s), 1s)
  cy.resize(phone)
  expect cy.frame(1s).camera.view.center == slide(800.0, 450.0).center
}

test "a summons that lost a tie stands until the timeout, if its window never heard the winner" {
  var rooms = meet("ann cy bo")
  rooms[0].summon()
  rooms[2].summon()
  last = due(edit rooms[2], 0s)
  _ = rooms.pop()
  for edit room in rooms { room.receive(last, 0s) }
  run(edit rooms, 0s, 1s)
  all_agree(edit rooms, 1s, "ann", "cy>ann")

  rooms[0].stop_presenting()
  run(edit rooms, 1s, 29s)
  all_agree(edit rooms, 29s, "bo", "ann>bo cy>bo")
  run(edit rooms, 29s, 31s)
  all_agree(edit rooms, 31s, none, "")
}

test "over a dead presenter whom some never heard, all agree at the timeout or the next summons" {
  var rooms = meet("ann bo")
  rooms[0].summon()
  run(edit rooms, 0s, 0s)
  rooms[0] = join("cy")
  run(edit rooms, 0s, 20s)
  expect rooms[0].frame(20s).presenter is none and rooms[1].frame(20s).presenter == "ann"

  if each(false, true) {
    rooms[0].summon()
    run(edit rooms, 20s, 21s)
    all_agree(edit rooms, 21s, "cy", "bo>cy")
  } else {
    run(edit rooms, 20s, 31s)
    all_agree(edit rooms, 31s, none, "")
  }
}
