// Each option has its effect. No time in `options` is a default, or the same as another.

import tagalong { Options, Room }
import ./harness { exchange, run }
import ./helpers { all_agree, due, frame_after_hearing, laptop, slide, tell }

const options = Options {
  send_interval: 250ms,
  heartbeat: 3s,
  timeout: 8s,
  idle_after: 2s,
  fade_time: 4s,
  travel_time: 1200ms,
}

fn join(id: Str) -> Room { Room.new(id, id, laptop, slide(800.0, 450.0), options) }

test "changes are sent once for each send_interval, and then once for each heartbeat" {
  var ann = join("ann"), sent = List<Int>()
  for ms in 0..7000 by 10 {
    if ms <= 600 { ann.pan(1.0, 0.0) }
    if ann.next_update(ms * 1ms) is not none { sent.push(ms) }
  }

  expect sent == [0, 250, 500, 750, 3750, 6750]
}

test "someone who is silent is dropped at the timeout" {
  var ann = join("ann"), bo = join("bo")
  tell(edit ann, edit bo, 0s)
  expect [7999ms, 8s].map(now => bo.frame(now).people.size) == [2, 1]
}

test "a follower starts to wait at the timeout, and follows again on hearing their leader" {
  var rooms =
    ["ann", "bo"].map(id => Room.new(id, id, laptop, slide(800.0, 450.0), Options { timeout: 8s }))
  exchange(edit rooms, 0s)
  rooms[1].follow("ann")
  expect rooms[1].frame(7999ms).leaders == ["ann"]
  waiting = rooms[1].frame(8s)
  expect waiting.leaders.is_empty() and waiting.waiting_for == "ann"
  back = frame_after_hearing(edit rooms, 1, 0, 9s)
  expect back.leaders == ["ann"] and back.waiting_for is none
}

test "a pointer starts to fade at idle_after, and is gone a fade_time later" {
  var ann = join("ann"), bo = join("bo")
  ann.point_at(100.0, 100.0, 0s)
  tell(edit ann, edit bo, 0s)
  opacities = [2s, 3s, 5s, 6s].map(now => bo.frame(now).pointers.first()?.opacity else 0.0)
  expect opacities == [1.0, 0.75, 0.25, 0.0]
}

test "a view takes travel_time to reach the leader's, and two send_intervals for each step" {
  var ann = join("ann"), bo = join("bo")
  ann.pan(800.0, 0.0)
  tell(edit ann, edit bo, 0s)
  bo.follow("ann")
  expect [0s, 600ms, 1200ms].map(now => bo.frame(now).camera.view.center.x)
    == [800.0, 1200.0, 1600.0]

  ann.pan(100.0, 0.0)
  tell(edit ann, edit bo, 2s)
  expect [2s, 2250ms, 2500ms].map(now => bo.frame(now).camera.view.center.x)
    == [1600.0, 1650.0, 1700.0]
}

test "an early update is held for one send_interval, and its pointer moves for two" {
  var ann = join("ann"), bo = join("bo")
  ann.point_at(0.0, 0.0, 0s)
  bo.receive(due(edit ann, 0s), 1s)
  ann.point_at(80.0, 0.0, 1s)
  tell(edit ann, edit bo, 1s)
  expect [1250ms, 1500ms, 1750ms].map(now => bo.frame(now).pointers[0].at.x) == [0.0, 40.0, 80.0]
}

test "a summons that's made on opening waits one heartbeat for a rival to be heard" {
  var ann = join("ann"), rooms: List<Room> = [join("bo"), join("cy")]
  ann.summon()
  rooms[0].summon()
  tell(edit ann, edit rooms[1], 0s)
  run(edit rooms, 0s, 3s)
  expect rooms[1].frame(3s).presenter == "ann"
  run(edit rooms, 3s, 3300ms)
  all_agree(edit rooms, 3300ms, "bo", "cy>bo")
}
