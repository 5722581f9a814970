import tagalong { Frame, Pixel, Point, Room, Update, View, Window }

pub const laptop = Window { width: 1600, height: 900 }
pub const phone = Window { width: 400, height: 800 }

// What a laptop shows at this center and a zoom of 1.
pub fn slide(x: F64, y: F64) -> View {
  View { center: Point { x, y }, width: 1600.0, height: 900.0 }
}

pub fn join(id: Str, window: Window = laptop) -> Room {
  Room.new(id, id.upper_ascii(), window, slide(800.0, 450.0))
}

pub fn due(edit room: Room, now: Duration) -> Update {
  room.next_update(now) else panic("no update is due")
}

pub fn tell(edit sender: Room, edit receiver: Room, now: Duration) {
  expect receiver.receive(due(edit sender, now), now)
}

// One person hears another's update as it's sent, and then reads a frame.
pub fn frame_after_hearing(edit rooms: [Room], hearer: Int, sender: Int, now: Duration) -> Frame {
  update = due(edit rooms[sender], now)
  expect rooms[hearer].receive(update, now)
  rooms[hearer].frame(now)
}

// Says who follows whom, as in "bo>ann cy>bo".
pub fn follows(frame: Frame) -> Text {
  frame.people.filter_map(person => person.leader.map(leader => "{person.id}>{leader}")).join(" ")
}

// Expects the frame to be at rest at this center, behind these leaders, and waiting for nobody.
pub fn expect_at(frame: Frame, x: F64, leaders: Str = "", y: F64 = 450.0) {
  expect frame.leaders.join(" ") == leaders and frame.waiting_for is none
  expect frame.is_settled and frame.camera.view.center == Point { x, y }
}

pub fn all_agree(edit rooms: [Room], now: Duration, presenter: Str?, links: Str) {
  for edit room in rooms {
    frame = room.frame(now)
    expect frame.presenter == presenter and follows(frame) == links
  }
}

pub fn covers(outer: View, inner: View) -> Bool {
  outer.left() <= inner.left()
    and outer.right() >= inner.right()
    and outer.top() <= inner.top()
    and outer.bottom() >= inner.bottom()
}

pub fn distance(a: Pixel, b: Pixel) -> F64 { (a.x - b.x).hypot(a.y - b.y) }
