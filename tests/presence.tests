import tagalong { Room }
import ./helpers { due, join, tell }

fn names(edit room: Room, now: Duration) -> List<Text> {
  room.frame(now).people.map(person => person.name)
}

test "people are listed in order of id, from their first update" {
  var ann = join("ann"), bo = join("bo")
  expect names(edit bo, 0s) == ["BO"]
  tell(edit ann, edit bo, 0s)
  expect names(edit bo, 0s) == ["ANN", "BO"]
}

test "our own update is ignored if the network echoes it" {
  var ann = join("ann")
  echo = due(edit ann, 0s)
  expect not ann.receive(echo, 0s)
  expect names(edit ann, 0s) == ["ANN"]
}

test "a late update doesn't bring back someone who left" {
  var ann = join("ann"), bo = join("bo")
  tell(edit ann, edit bo, 0s)
  late = due(edit ann, 1s)
  expect bo.receive(ann.leave(1s), 1s)
  expect not bo.receive(late, 2s)
  expect names(edit bo, 2s) == ["BO"]
}

test "someone who left doesn't come back because their timer is still running" {
  var ann = join("ann"), bo = join("bo")
  tell(edit ann, edit bo, 0s)
  expect bo.receive(ann.leave(1s), 1s)
  for now in [2s, 3s, 4s] {
    if ann.next_update(now) is some(update) { bo.receive(update, now) }
  }

  expect names(edit bo, 4s) == ["BO"]
}

test "someone who falls silent is dropped, until they're heard again" {
  var ann = join("ann"), bo = join("bo")
  tell(edit ann, edit bo, 0s)
  expect names(edit bo, 29s) == ["ANN", "BO"]
  expect names(edit bo, 30s) == ["BO"]
  tell(edit ann, edit bo, 31s)
  expect names(edit bo, 31s) == ["ANN", "BO"]
}

test "an unchanged state is sent once for each heartbeat" {
  var ann = join("ann"), sent = List<Int>()
  for ms in 0..=3000 by 10 {
    if ann.next_update(ms * 1ms) is not none { sent.push(ms) }
  }

  expect sent == [0, 1000, 2000, 3000]
}

test "an earlier time than the room has reached counts as that time" {
  var ann = join("ann"), bo = join("bo"), cy = join("cy")
  tell(edit ann, edit bo, 0s)
  _ = due(edit bo, 0s)
  tell(edit cy, edit bo, 30s)
  expect due(edit bo, 0s).sent_ms == 30_000
  expect names(edit bo, 0s) == ["BO", "CY"]
  expect bo.leave(0s).sent_ms == 30_000
}
