import tagalong { Point, Room, Update, View, Window }

pub const laptop = Window { width: 1600, height: 900 }
pub const phone = Window { width: 400, height: 800 }

// What a laptop shows at this center and a zoom of 1.
pub fn slide(x: F64, y: F64) -> View {
  View { center: Point { x, y }, width: 1600.0, height: 900.0 }
}

pub fn join(id: Str, window: Window = laptop) -> Room {
  Room.new(id, id.upper_ascii(), window, slide(800.0, 450.0))
}

pub fn due(edit room: Room, now: Duration) -> Update {
  room.next_update(now) else panic("no update is due")
}

pub fn tell(edit sender: Room, edit receiver: Room, now: Duration) {
  expect receiver.receive(due(edit sender, now), now)
}
