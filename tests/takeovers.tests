// One presenter takes over from another. A window goes silent by being left out of `run`.

import tagalong { Room }
import ./helpers { all_agree, join, meet, run, slide }

// The first room goes silent at 2 s. At 5 s its user opens this window, and at 7 s she summons.
fn come_back_as(id: Str, edit rooms: List<Room>) {
  run(edit rooms, 1s, 2s)
  _ = rooms.remove(0)
  run(edit rooms, 2s, 5s)
  rooms.insert(0, join(id))
  run(edit rooms, 5s, 7s)
  rooms[0].pan(1000.0, 0.0)
  rooms[0].summon()
  run(edit rooms, 7s, 8s)
}

test "a presenter's new window takes over from her dead one, even if the others had panned away" {
  var rooms = meet("ann-1 bo cy")
  run(edit rooms, 0s, 500ms)
  rooms[0].summon()
  run(edit rooms, 500ms, 1s)
  if each(false, true) {
    for edit room in rooms[1..] { room.pan(0.0, 10.0) }
  }

  come_back_as("ann-2", edit rooms)
  all_agree(edit rooms, 8s, "ann-2", "bo>ann-2 cy>ann-2")
  for room in rooms { expect room.camera.view == slide(1800.0, 450.0) }
}

test "a new window takes over from a dead one that had itself taken over" {
  var rooms = meet("ann-2 bo cy")
  rooms[1].summon()
  run(edit rooms, 0s, 500ms)
  rooms[0].summon()
  run(edit rooms, 500ms, 1s)
  come_back_as("ann-1", edit rooms)
  all_agree(edit rooms, 8s, "ann-1", "bo>ann-1 cy>ann-1")
}

test "the lowest id wins if the presenter summons again just as someone else does" {
  var rooms = meet("ann bo cy")
  presenter = each(0, 1)
  rooms[presenter].summon()
  run(edit rooms, 0s, 1s)
  for edit room in rooms[..2] { room.summon() }
  run(edit rooms, 1s, 2s)
  all_agree(edit rooms, 2s, "ann", "bo>ann cy>ann")
}

test "a summons that's made before hearing from anyone works if nobody is presenting" {
  var rooms = meet("ann bo")
  rooms[0].summon()
  run(edit rooms, 0s, 1s)
  rooms[1].summon()
  run(edit rooms, 1s, 2s)
  rooms[1].stop_presenting()
  run(edit rooms, 2s, 3s)
  rooms.push(join("zed"))
  rooms[2].summon()
  run(edit rooms, 3s, 6s)
  all_agree(edit rooms, 6s, "zed", "ann>zed bo>zed")
}

test "all agree after such a summons in the middle of a talk, and the next one takes over" {
  var rooms = meet("ann bo")
  rooms[0].summon()
  run(edit rooms, 0s, 1s)
  rooms.push(join("zed"))
  rooms[2].summon()
  run(edit rooms, 1s, 4s)
  all_agree(edit rooms, 4s, "ann", "bo>ann zed>ann")
  rooms[2].summon()
  run(edit rooms, 4s, 5s)
  all_agree(edit rooms, 5s, "zed", "ann>zed bo>zed")
}
