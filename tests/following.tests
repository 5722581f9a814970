import tagalong { View, Window }
import ./harness { Cut, Setup, exchange, meet, run }
import ./helpers { covers, due, follows, join, laptop, phone, slide, tell }

test "a follower travels to the leader's view, and then keeps up with it" {
  var ann = join("ann"), bo = join("bo")
  ann.pan(800.0, 0.0)
  tell(edit ann, edit bo, 0s)
  bo.follow("ann")
  expect bo.frame(1s).camera.view == slide(800.0, 450.0)
  halfway = bo.frame(1200ms)
  expect halfway.camera.view == slide(1200.0, 450.0) and not halfway.is_settled
  there = bo.frame(1400ms)
  expect there.camera.view == slide(1600.0, 450.0) and there.is_settled

  ann.pan(0.0, 100.0)
  tell(edit ann, edit bo, 2s)
  expect [2s, 2100ms, 2200ms].map(now => bo.frame(now).camera.view.center.y)
    == [450.0, 500.0, 550.0]
}

test "each follower in a chain settles on all that their leader sees" (
  view: View,
  windows: [Window; 4],
) {
  var rooms = meet("a b c d")
  for index, window in windows { rooms[index].resize(window) }
  rooms[0].look_at(view)
  for index in 1..4 { rooms[index].follow(rooms[index - 1].id) }
  run(edit rooms, 0s, 1s)

  frame = rooms[3].frame(1s)
  expect frame.is_settled and frame.leaders == ["c", "b", "a"] and follows(frame) == "b>a c>b d>c"
  expect covers(rooms[0].camera.view, view)
  for index in 1..4 {
    expect covers(rooms[index].camera.view, rooms[index - 1].camera.view)
  }

  // What the proof in proved.stet supposes does come about.
  for index in 0..3 {
    theirs = rooms[index].frame(1s)
    expect theirs.is_settled
    claim rooms[3].is_up_to_date_with(rooms[index], theirs.leaders)
  }
}

test "the end of a chain moves without waiting for the middle" {
  var rooms = meet("ann bo cy")
  rooms[1].follow("ann")
  rooms[2].follow("bo")
  run(edit rooms, 0s, 1s)
  rooms[0].pan(100.0, 0.0)
  rooms[2].receive(due(edit rooms[0], 2s), 2s)
  _ = rooms[2].frame(2s)
  expect rooms[2].frame(2200ms).camera.view == slide(900.0, 450.0)
}

test "a follower isn't settled while their leader is heard to see something that they don't" {
  var rooms = meet("ann bo cy")
  rooms[1].follow("ann")
  rooms[2].follow("bo")
  run(edit rooms, 0s, 1s)

  // Bo and Cy hear each other, but only one of them hears Ann move.
  misses_ann = each("bo", "cy")
  rooms[0].pan(5000.0, 0.0)
  cuts: List<Cut> = [Cut { from: "ann", to: misses_ann }]
  run(edit rooms, 1s, 5s, Setup { cuts, takes_turns: true })

  apart = rooms[2].frame(5s)
  expect not covers(apart.camera.view, rooms[1].camera.view) and not apart.is_settled

  // Cy goes by the newest view that she heard from Ann, wherever Bo is.
  expect apart.camera.view == slide(if misses_ann == "cy" { 800.0 } else { 5800.0 }, 450.0)

  run(edit rooms, 5s, 7s)
  together = rooms[2].frame(7s)
  expect together.is_settled and together.camera.view == slide(5800.0, 450.0)
}

test "a chain ends at a leader who follows someone that we can't hear" {
  var ann = join("ann"), bo = join("bo"), cy = join("cy")
  ann.pan(800.0, 0.0)
  tell(edit ann, edit bo, 0s)
  bo.follow("ann")
  _ = bo.frame(0s)
  tell(edit bo, edit cy, 1s)
  cy.follow("bo")
  expect cy.frame(1s).leaders == ["bo"] and cy.frame(2s).camera.view == slide(1600.0, 450.0)
}

test "a follower who resizes sees all of the leader's view at once" {
  var rooms = meet("ann bo")
  rooms[1].follow("ann")
  run(edit rooms, 0s, 1s)
  rooms[1].resize(phone)
  expect rooms[1].camera.view == View { ..slide(800.0, 450.0), height: 3200.0 }
  rooms[1].resize(laptop)
  expect rooms[1].camera == rooms[0].camera and rooms[1].frame(1s).leaders == ["ann"]
}

test "a resize doesn't carry on toward a leader who has been lost since the last frame" {
  var rooms = meet("ann bo cy")
  rooms[1].pan(1000.0, 0.0)
  rooms[0].receive(due(edit rooms[1], 1s), 1s)
  rooms[0].follow("bo")
  expect rooms[0].frame(1s).leaders == ["bo"]

  // Bo leaves, or closes a circle that's broken at Ann, or has timed out by the time Cy is heard.
  (update, now) = match each(0..3) {
    0 => (rooms[1].leave(2s), 2s)
    1 => {
      rooms[1].follow("ann")
      (due(edit rooms[1], 2s), 2s)
    }
    else => (due(edit rooms[2], 31s), 31s)
  }

  rooms[0].receive(update, now)
  rooms[0].resize(phone)
  frame = rooms[0].frame(now)
  expect frame.leaders.is_empty()
  expect frame.camera.view == View { ..slide(800.0, 450.0), width: 400.0, height: 800.0 }
}

test "a pan in mid-travel stops following, and moves from what was on screen" {
  var ann = join("ann"), bo = join("bo")
  ann.pan(800.0, 0.0)
  tell(edit ann, edit bo, 0s)
  bo.follow("ann")
  tell(edit bo, edit ann, 0s)
  expect follows(ann.frame(0s)) == "bo>ann"
  _ = bo.frame(200ms)
  bo.pan(5.0, 0.0)

  ann.pan(800.0, 0.0)
  tell(edit ann, edit bo, 200ms)
  frame = bo.frame(1s)
  expect frame.leaders.is_empty() and frame.camera.view == slide(1205.0, 450.0)
}

test "the others are told at once when someone stops following" {
  var rooms = meet("ann bo")
  rooms[1].follow("ann")
  exchange(edit rooms, 1ms)
  expect follows(rooms[0].frame(1ms)) == "bo>ann"
  match each(0..4) {
    0 => rooms[1].pan(1.0, 0.0)
    1 => rooms[1].zoom(2.0, 0.0, 0.0)
    2 => rooms[1].look_at(slide(0.0, 0.0))
    else => rooms[1].stop_following()
  }

  exchange(edit rooms, 2ms)
  for edit room in rooms { expect follows(room.frame(2ms)) == "" }
}

test "a stranger, oneself and one's followers can't be followed" {
  var rooms = meet("ann bo cy")
  rooms[1].follow("ann")
  rooms[2].follow("bo")
  exchange(edit rooms, 0s)
  expect rooms[0].follow("di") fails :not_here
  expect rooms[0].follow(each("ann", "bo", "cy")) fails :would_make_circle
}

test "a circle that's made at the same instant is broken alike everywhere, and stays broken" {
  var rooms = meet("cy ann bo di")
  for index, leader in ["ann", "bo", "cy", "cy"] { rooms[index].follow(leader) }
  exchange(edit rooms, 0s)
  for edit room in rooms { expect follows(room.frame(0s)) == "bo>cy cy>ann di>cy" }

  rooms[2].pan(1.0, 0.0)
  run(edit rooms, 0s, 1s)
  for edit room in rooms { expect follows(room.frame(1s)) == "cy>ann di>cy" }
}

test "when the leader goes, the follower stays put, and leads their own followers" {
  var rooms = meet("bo cy ann")
  rooms[2].pan(100.0, 0.0)
  rooms[0].follow("ann")
  rooms[1].follow("bo")
  run(edit rooms, 0s, 1s)
  has_left = each(true, false)
  if has_left {
    goodbye = rooms[2].leave(1s)
    for edit room in rooms[..2] { room.receive(goodbye, 1s) }
  }

  run(edit rooms[..2], 1s, 32s)
  for edit room in rooms[..2] {
    expect follows(room.frame(32s)) == "cy>bo" and room.camera.view == slide(900.0, 450.0)
  }

  run(edit rooms, 32s, 34s)
  expect follows(rooms[0].frame(34s)) == if has_left { "cy>bo" } else { "bo>ann cy>bo" }
}
