import tagalong { Options, Room, Summons }
import ./harness { exchange, meet, run }
import ./helpers { all_agree, due, join, laptop, slide, tell }

test "a summons brings everyone along, even the presenter's own leader and a latecomer" {
  var rooms = meet("ann bo cy")
  rooms[2].follow("ann")
  run(edit rooms, 0s, 1s)
  rooms[2].summon()
  rooms[2].pan(100.0, 0.0)
  run(edit rooms, 1s, 2s)
  rooms.push(join("di"))
  run(edit rooms, 2s, 4s)
  all_agree(edit rooms, 4s, "cy", "ann>cy bo>cy di>cy")
  for room in rooms { expect room.camera.view == slide(900.0, 450.0) }
}

test "someone who pans away stays away, until the next summons" {
  var rooms = meet("ann bo cy")
  rooms[0].summon()
  run(edit rooms, 0s, 1s)
  rooms[1].pan(1.0, 0.0)
  run(edit rooms, 1s, 5s)
  all_agree(edit rooms, 5s, "ann", "cy>ann")
  rooms[0].summon()
  run(edit rooms, 5s, 6s)
  all_agree(edit rooms, 6s, "ann", "bo>ann cy>ann")
}

test "a pan wins over a summons that arrived earlier in the same frame" {
  var ann = join("ann"), bo = join("bo")
  ann.summon()
  tell(edit ann, edit bo, 0s)
  bo.pan(1.0, 0.0)
  expect bo.frame(0s).leaders.is_empty()
}

test "a summons that was heard before a pan doesn't pull, even after its maker timed out" {
  // Cy hears Bo's summons, and goes with Ann's, which wins. Bo is cut off, and never hears hers.
  var rooms = meet("ann cy bo")
  for who in [0, 2] {
    rooms[who].summon()
    rooms[1].receive(due(edit rooms[who], 0s), 0s)
  }

  silent_until = each(5s, 40s)
  run(edit rooms[..2], 0s, silent_until)
  rooms[0].stop_presenting()
  has_panned = each(true, false)
  if has_panned { rooms[1].pan(1.0, 0.0) }
  run(edit rooms, silent_until, silent_until + 2s)
  all_agree(
    edit rooms[1..],
    silent_until + 2s,
    "bo",
    if has_panned { "ann>bo" } else { "ann>bo cy>bo" },
  )
}

test "a latecomer who pans before hearing the presenter is still brought along" {
  var rooms = meet("ann bo"), cy = join("cy")
  rooms[0].summon()
  run(edit rooms, 0s, 1s)
  tell(edit rooms[1], edit cy, 2s)
  cy.pan(1.0, 0.0)
  tell(edit rooms[0], edit cy, 2s)
  expect cy.frame(2s).leaders == ["ann"]
}

test "choosing whom to follow wins over a summons that arrived earlier in the same frame" {
  var rooms = meet("ann bo cy")
  rooms[0].summon()
  exchange(edit rooms, 0s)
  rooms[1].follow("cy")
  rooms[2].stop_following()
  run(edit rooms, 0s, 3s)
  all_agree(edit rooms, 3s, "ann", "bo>cy")
}

test "the end of a presentation only lets go of those who were summoned" {
  var rooms = meet("ann bo cy di")
  rooms[1].follow("ann")
  rooms[0].summon()
  run(edit rooms, 0s, 1s)
  rooms[2].follow("ann")
  rooms[0].stop_presenting()
  run(edit rooms, 1s, 2s)
  all_agree(edit rooms, 2s, none, "bo>ann cy>ann")
}

test "the lowest id wins between simultaneous summonses, and a later one takes over" {
  var rooms = meet("ann bo cy")
  for edit room in rooms[1..] { room.summon() }
  run(edit rooms, 0s, 1s)
  all_agree(edit rooms, 1s, "bo", "ann>bo cy>bo")
  rooms[2].summon()
  run(edit rooms, 1s, 2s)
  all_agree(edit rooms, 2s, "cy", "ann>cy bo>cy")
  rooms[2].stop_presenting()
  run(edit rooms, 2s, 3s)
  all_agree(edit rooms, 3s, none, "")
}

test "a delayed summons that has since ended doesn't take anyone from the presenter" {
  var ann = join("ann"), bo = join("bo"), cy = join("cy")
  ann.summon()
  delayed = due(edit ann, 0s)
  ann.stop_presenting()
  ended = due(edit ann, 1s)
  bo.summon()
  for update in [due(edit bo, 2s), delayed, ended] {
    cy.receive(update, 2s)
    _ = cy.frame(2s)
  }

  expect cy.frame(2s).leaders == ["bo"]
}

test "a delayed summons that has since ended doesn't hand anyone to a presenter they had left" {
  var rooms = meet("ann bo cy di")
  rooms[0].summon()
  delayed = due(edit rooms[0], 0s)
  rooms[0].stop_presenting()
  ended = due(edit rooms[0], 100ms)
  rooms[1].summon()
  run(edit rooms[1..], 0s, 1s)
  if each(true, false) { rooms[2].pan(5000.0, 0.0) } else { rooms[2].follow("di") }
  for update in [delayed, ended] {
    rooms[2].receive(update, 1s)
    _ = rooms[2].frame(1s)
  }

  run(edit rooms, 1s, 3s)
  all_agree(edit rooms, 3s, "bo", "ann>bo di>bo")
}

test "an app can ask before it obeys a summons" {
  var ann = join("ann")
  var bo = Room.new("bo", "Bo", laptop, slide(0.0, 0.0), Options { obeys_summons: false })
  ann.summon()
  tell(edit ann, edit bo, 0s)
  frame = bo.frame(0s)
  expect frame.presenter == "ann" and frame.leaders.is_empty()
}

test "someone who loses a tie stops presenting, even if they don't obey summonses" {
  bo = Room.new("bo", "Bo", laptop, slide(0.0, 0.0), Options { obeys_summons: false })
  var rooms: List<Room> = [join("ann"), bo]
  exchange(edit rooms, 0s)
  for edit room in rooms { room.summon() }
  run(edit rooms, 0s, 1s)
  all_agree(edit rooms, 1s, "ann", "")
  rooms[0].stop_presenting()
  run(edit rooms, 1s, 2s)
  all_agree(edit rooms, 2s, none, "")
}

test "a summons of the highest rank doesn't break later ones" {
  var zed = join("zed"), rooms = meet("ann bo")
  var forged = due(edit zed, 0s)
  if edit forged.presence is :here(state) {
    state.role = :presenting(Summons { serial: 1, rank: Int.max_value() })
  }

  for edit room in rooms { room.receive(forged, 0s) }
  rooms[0].summon()
  exchange(edit rooms, 0s)
  expect rooms[1].frame(0s).presenter == "ann"
}
