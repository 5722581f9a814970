import random
import tagalong { Label, LabelSize, Pixel, Pointer, Room, Update, Window }
import ./harness { exchange, meet }
import ./helpers { due, join, laptop, phone, slide, tell }

fn pointers(edit room: Room, now: Duration) -> List<Pointer> { room.frame(now).pointers }
fn opacity(edit room: Room, now: Duration) -> F64? { pointers(edit room, now).first()?.opacity }

test "a pointer is over the same part of the canvas in another window" {
  var ann = join("ann"), bo = join("bo", phone)
  ann.point_at(400.0, 50.0, 0s)
  tell(edit ann, edit bo, 0s)
  [pointer] = pointers(edit bo, 0s) else panic("there's one pointer")
  expect pointer.id == "ann"
    and pointer.name == "ANN"
    and pointer.at == Pixel { x: 100.0, y: 300.0 }
  expect pointers(edit ann, 0s).is_empty()
}

test "a pointer glides to its new place, and a late update doesn't take it back" {
  var ann = join("ann"), bo = join("bo")
  ann.point_at(0.0, 0.0, 0s)
  tell(edit ann, edit bo, 0s)
  ann.point_at(500.0, 500.0, 1s)
  late = due(edit ann, 1s)
  ann.point_at(80.0, 0.0, 2s)
  tell(edit ann, edit bo, 2s)
  expect not bo.receive(late, 2s)
  xs = [0, 50, 100, 150, 200, 900].map(ms => pointers(edit bo, 2s + ms * 1ms)[0].at.x)
  expect xs == [0.0, 10.0, 40.0, 70.0, 80.0, 80.0]
}

test "a pointer that's hidden or outside the window isn't drawn" {
  var ann = join("ann"), bo = join("bo")
  ann.point_at(100.0, 100.0, 0s)
  tell(edit ann, edit bo, 0s)
  bo.pan(101.0, 0.0)
  expect pointers(edit bo, 0s).is_empty()
  bo.pan(-1.0, 0.0)
  expect pointers(edit bo, 0s).size == 1
  ann.hide_pointer()
  tell(edit ann, edit bo, 1s)
  expect pointers(edit bo, 1s).is_empty()
}

test "a pointer is drawn on each edge of the window, but not a pixel beyond it" {
  var ann = join("ann"), bo = join("bo")
  (x, y, right, down) = each(
    (0.0, 450.0, 1.0, 0.0),
    (1600.0, 450.0, -1.0, 0.0),
    (800.0, 0.0, 0.0, 1.0),
    (800.0, 900.0, 0.0, -1.0),
  )
  ann.point_at(x, y, 0s)
  tell(edit ann, edit bo, 0s)
  expect pointers(edit bo, 0s).first()?.at == Pixel { x, y }
  bo.pan(right, down)
  expect pointers(edit bo, 0s).is_empty()
}

test "a follower sees the leader's pointer in each corner of their window, at any zoom" {
  window = each(phone, Window { width: 1920, height: 1080 }, Window { width: 3440, height: 1440 })
  (x, y) = (each(0.0, 1600.0), each(0.0, 900.0))
  for tenths in 1..=40 {
    var ann = join("ann"), bo = join("bo", window)
    ann.zoom(F64(tenths) / 10.0, 333.0, 77.0)
    ann.point_at(x, y, 0s)
    ann.summon()
    tell(edit ann, edit bo, 0s)
    _ = bo.frame(0s)
    expect pointers(edit bo, 1s) is [pointer] and window.has(pointer.at)
  }
}

test "an idle pointer fades in spite of heartbeats, and comes back when it moves" {
  var ann = join("ann"), bo = join("bo")
  for second in 0..=5 {
    ann.point_at(100.0, 100.0, second * 1s)
    tell(edit ann, edit bo, second * 1s)
  }

  expect opacity(edit bo, 5s) == 1.0
  expect opacity(edit bo, 5250ms) == 0.75
  expect opacity(edit bo, 6s) is none
  ann.point_at(101.0, 100.0, 7s)
  tell(edit ann, edit bo, 7s)
  expect opacity(edit bo, 7s) == 1.0
}

test "a heartbeat that's slow to arrive doesn't bring back a pointer that has faded" {
  var ann = join("ann"), bo = join("bo")
  ann.point_at(100.0, 100.0, 0s)
  tell(edit ann, edit bo, 0s)
  expect bo.receive(due(edit ann, 1s), 6s)
  expect opacity(edit bo, 6s) is none
}

test "a newcomer with another clock sees how long a pointer has been idle" {
  var ann = join("ann"), bo = join("bo")
  ann.point_at(100.0, 100.0, 1h)
  expect bo.receive(due(edit ann, 1h + 5500ms), 2s)
  expect opacity(edit bo, 2s) == 0.5
}

test "a frame with an earlier time doesn't move a pointer back" {
  var ann = join("ann"), bo = join("bo")
  ann.point_at(0.0, 0.0, 0s)
  tell(edit ann, edit bo, 0s)
  ann.point_at(80.0, 0.0, 1s)
  tell(edit ann, edit bo, 1s)
  shown = pointers(edit bo, 1100ms)
  expect pointers(edit bo, 1050ms) == shown
}

test "a frame with a time before the last update's is drawn at the update's time" {
  var ann = join("ann"), bo = join("bo"), cy = join("cy")
  ann.point_at(0.0, 0.0, 0s)
  tell(edit ann, edit bo, 0s)
  ann.point_at(80.0, 0.0, 1s)
  tell(edit ann, edit bo, 1s)
  tell(edit cy, edit bo, 1100ms)
  expect pointers(edit bo, 1050ms)[0].at.x == 40.0
}

test "an update with a time before the last frame's doesn't make a pointer jump" {
  var ann = join("ann"), bo = join("bo")
  ann.point_at(0.0, 0.0, 0s)
  tell(edit ann, edit bo, 0s)
  _ = bo.frame(1100ms)
  ann.point_at(80.0, 0.0, 1s)
  tell(edit ann, edit bo, 1s)
  expect [1100ms, 1200ms].map(now => pointers(edit bo, now)[0].at.x) == [0.0, 40.0]
}

// Ann's pointer moves 1 pixel in each frame. Her updates take 40 to 120 ms to arrive, and smoothing
// adds 150 ms, so it's shown at most 27 pixels behind.
test "steady movement looks steady over a jittery network" (seed: u32) {
  var ann = join("ann"), bo = join("bo"), rng = random.new(seed)
  var mail = List<(Duration, Update)>(), last_x = 0.0
  for tick in 0..400 {
    now = tick * 10ms
    ann.point_at(F64(tick), 100.0, now)
    if ann.next_update(now) is some(update) {
      mail.push((now + 40ms + rng.below(81) * 1ms, update))
    }

    if mail.first() is some(first) and first.0 <= now { bo.receive(mail.remove(0).1, now) }

    x = pointers(edit bo, now).first()?.at.x else continue
    if tick >= 50 { expect 0.15 < x - last_x < 1.15 and F64(tick) - x < 27.01 }
    last_x = x
  }
}

test "pointers at one spot get separate labels, of the size that the app measures" {
  var rooms = meet("cy bo ann")
  for edit room in rooms { room.point_at(100.0, 100.0, 1s) }
  exchange(edit rooms, 1s)
  frame = rooms[0].frame(1s, name => LabelSize { width: u32(name.size * 10), height: 30 })
  expect frame.pointers.filter_map(pointer => pointer.label) == [
    Label { left: 112, top: 116, width: 30, height: 30 },
    Label { left: 112, top: 148, width: 20, height: 30 },
  ]
}

test "a label is beside its pointer, far along a wide or a tall window" {
  (window, x, y) = each((laptop, 1400, 100), (phone, 100, 700))
  var ann = join("ann", window), bo = join("bo", window)
  ann.point_at(F64(x), F64(y), 0s)
  tell(edit ann, edit bo, 0s)
  expect pointers(edit bo, 0s)[0].label
    == Label { left: x + 12, top: y + 16, width: 36, height: 20 }
}

test "a label doesn't flicker while its pointer trembles beside another" {
  var rooms = meet("ann bo cy")
  rooms[0].point_at(100.0, 100.0, 0s)
  for second in 1..5 {
    rooms[1].point_at(100.0, if second % 2 == 0 { 98.0 } else { 102.0 }, second * 1s)
    exchange(edit rooms, second * 1s)
    expect pointers(edit rooms[2], second * 1s + 500ms)[1].label?.top == 138
  }
}

test "a label has 8 pixels for each column of its name, plus 12" {
  (name, width) = each(
    ("欧阳娜娜", 76),
    ("さくら", 60),
    ("김민준", 60),
    ("Ann", 36),
    ("Анна", 44),
    ("Zoe\u{308}", 36),
    ("Bo 🎨", 52),
    ("🇯🇵", 28),
    ("👩\u{200d}👩\u{200d}👧", 28),
  )

  var ann = Room.new("ann", name, laptop, slide(800.0, 450.0)), bo = join("bo")
  ann.point_at(100.0, 100.0, 0s)
  tell(edit ann, edit bo, 0s)
  expect pointers(edit bo, 0s)[0].label
    == Label { left: 112, top: 116, width: u32(width), height: 20 }
}
