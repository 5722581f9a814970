// How a follower's view moves on its way to the leader's.

import random
import tagalong { Room, Update }
import ./harness { exchange, meet, run }
import ./helpers { join, tell }

// Where the view is centered at each of these milliseconds.
fn path(edit room: Room, times: [Int]) -> List<F64> {
  times.map(ms => room.frame(ms * 1ms).camera.view.center.x)
}

// Ann pans 1 pixel in each frame. Her updates take 40 to 120 ms to arrive, and smoothing adds
// 150 ms, so Bo is at most 27 pixels behind.
test "a steady pan looks steady to a follower over a jittery network" (seed: u32) {
  var ann = join("ann"), bo = join("bo"), rng = random.new(seed)
  tell(edit ann, edit bo, -1s)
  bo.follow("ann")

  var mail = List<(Duration, Update)>(), last_x = 0.0
  for tick in 0..400 {
    now = tick * 10ms
    ann.pan(1.0, 0.0)
    if ann.next_update(now) is some(update) {
      mail.push((now + 40ms + rng.below(81) * 1ms, update))
    }

    if mail.first() is some(first) and first.0 <= now { bo.receive(mail.remove(0).1, now) }

    x = bo.frame(now).camera.view.center.x
    if tick >= 50 {
      expect 0.15 < x - last_x < 1.15 and ann.camera.view.center.x - x < 27.01
    }

    last_x = x
  }
}

test "when the leader starts to follow someone, the view travels there as slowly as theirs" {
  var rooms = meet("ann bo cy")
  rooms[0].pan(800.0, 0.0)
  rooms[2].follow("bo")
  run(edit rooms, 0s, 1s)
  rooms[1].follow("ann")
  exchange(edit rooms, 2s)
  for edit room in rooms[1..] {
    expect path(edit room, [2000, 2100, 2200, 2400]) == [800.0, 900.0, 1200.0, 1600.0]
  }
}

test "asking to follow the same leader again doesn't disturb the journey" {
  var ann = join("ann"), bo = join("bo")
  ann.pan(800.0, 0.0)
  is_summoned = each(false, true)
  if is_summoned { ann.summon() }
  tell(edit ann, edit bo, 0s)
  if not is_summoned { bo.follow("ann") }
  expect path(edit bo, [0, 100]) == [800.0, 900.0]
  bo.follow("ann")
  expect path(edit bo, [200, 300, 400]) == [1200.0, 1500.0, 1600.0]
}

test "a change of leader in mid-travel sets off from what was on screen" {
  var rooms = meet("ann bo cy")
  rooms[0].pan(800.0, 0.0)
  exchange(edit rooms, 1s)
  rooms[2].follow("ann")
  expect path(edit rooms[2], [1000, 1200]) == [800.0, 1200.0]
  rooms[2].follow("bo")
  expect path(edit rooms[2], [1200, 1400, 1600]) == [1200.0, 1000.0, 800.0]
}

test "a frame with an earlier time neither moves the view back nor makes it jump" {
  var ann = join("ann"), bo = join("bo")
  ann.pan(800.0, 0.0)
  tell(edit ann, edit bo, 1s)
  bo.follow("ann")
  expect path(edit bo, [800, 1200, 1100]) == [800.0, 1200.0, 1200.0]
}
