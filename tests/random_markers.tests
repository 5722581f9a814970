// Twelve people move, point, follow, summon and leave at random around Zed's small window. His
// frames are compared with a plain version of the rules for markers.

import random
import tagalong { Frame, Label, Marker, Pixel, Point, Pointing, Presence, Role, Room, State }
import tagalong { Summons, Update, View, Window }
import ./helpers { distance, join, laptop }

type World {
  rng: random.Rng,
  zed: Room = join("zed", Window { width: 160, height: 90 }),
  states: Map<Text, State> = Map(),
  now: Duration = 0s,
}

fn World.anyone(edit self) -> Text { "p{@rng.below(12)}" }

// About one in three is in Zed's first view.
fn World.anywhere(edit self) -> Point {
  Point { x: @rng.float() * 2800.0 - 600.0, y: @rng.float() * 1600.0 - 350.0 }
}

fn World.any_role(edit self) -> Role {
  match @rng.below(12) {
    0..=3 => :following(@anyone())
    4 => :following("zed")
    5 => :presenting(Summons { serial: 1, rank: @rng.below(3) })
    else => :free
  }
}

// A pointer has either just moved, and outlasts the test, or it faded long ago.
fn World.any_pointer(edit self) -> Pointing? {
  if @rng.below(3) == 0 { return none }
  Pointing { at: @anywhere(), moved_ms: if @rng.below(4) == 0 { -60_000 } else { @now.ms() } }
}

fn World.hear(edit self, from: Text) {
  view = View { center: @anywhere(), width: 1600.0, height: 900.0 }
  state = State {
    name: from.upper_ascii(),
    window: laptop,
    view,
    pointer: @any_pointer(),
    role: @any_role(),
  }

  presence: Presence = if @rng.below(10) == 0 { :left } else { :here(state) }
  if @zed.receive(Update { from, sequence: @now.ms(), sent_ms: @now.ms(), presence }, @now) {
    @states[from] = state
  }
}

fn World.act(edit self) {
  for _ in 0..@rng.below(20) { @hear(@anyone()) }
  match @rng.below(6) {
    0 => @zed.follow(@anyone()) catch _ {}
    1 => @zed.resize(Window { width: u32(30 + @rng.below(200)), height: u32(10 + @rng.below(200)) })
    2 => @zed.summon()
    else => @zed.pan(@rng.float() * 20.0 - 10.0, 0.0)
  }
}

// Where someone is, once all that was heard has played.
fn World.spot(self, id: Str) -> Point {
  state = @states[id]
  if state.pointer is some(pointer) and pointer.moved_ms >= 0 {
    pointer.at
  } else {
    state.view.center
  }
}

fn head_of(frame: Frame, id: Str) -> Text {
  leader = frame.people.first_where(person => person.id == id)?.leader else return id
  head_of(frame, leader)
}

fn is_drawn(frame: Frame, id: Str) -> Bool { frame.pointers.any(pointer => pointer.id == id) }

// How many times as far from the center as the window's edge is, in the same direction.
fn reach(frame: Frame, point: Point) -> F64 {
  (window, pixel) = (frame.camera.window, frame.camera.to_window(point))
  max(
    (2.0 * pixel.x / F64(window.width) - 1.0).abs(),
    (2.0 * pixel.y / F64(window.height) - 1.0).abs(),
  )
}

fn is_outside(frame: Frame, point: Point) -> Bool {
  (window, pixel) = (frame.camera.window, frame.camera.to_window(point))
  not (-0.001 <= pixel.x <= F64(window.width) + 0.001
    and -0.001 <= pixel.y <= F64(window.height) + 0.001)
}

fn place_of(frame: Frame, point: Point) -> Pixel {
  center = frame.camera.view.center
  frame.camera.to_window(Point {
    x: center.x + (point.x - center.x) / reach(frame, point),
    y: center.y + (point.y - center.y) / reach(frame, point),
  })
}

fn World.plain_markers(self, frame: Frame) -> List<Marker> {
  ids = frame.people.map(person => person.id)
  var heads = ids.filter(id => head_of(frame, id) == id and head_of(frame, "zed") != id)
  if frame.presenter is some(presenter) and heads.find(head_of(frame, presenter)) is some(index) {
    heads.insert(0, heads.remove(index))
  }

  var markers = List<Marker>()
  for head in heads.filter(id => is_outside(frame, @spot(id))) {
    at = place_of(frame, @spot(head))
    members = ids.filter(id => head_of(frame, id) == head and not is_drawn(frame, id))
    if not markers.any(marker => distance(marker.at, at) < 24.0) {
      markers.push(Marker { at, spot: @spot(head), ids: [head], text: "" })
    }

    edit marker = markers.first_where(made => distance(made.at, at) < 24.0) else panic("it's made")
    owner = marker.ids[0]
    others = (marker.ids + members).filter(id => id != owner).sorted()
    marker.ids = [owner] + others
    marker.text = owner.upper_ascii() + if others.is_empty() { "" } else { " +{others.size}" }
  }

  markers
}

fn overlap(a: Label, b: Label) -> Bool {
  max(a.left, b.left) < min(a.left + a.width, b.left + b.width)
    and max(a.top, b.top) < min(a.top + a.height, b.top + b.height)
}

// These hold in the middle of a movement too.
fn expect_sound(frame: Frame) {
  listed = frame.markers.flat_map(marker => marker.ids)
  for person in frame.people {
    head = head_of(frame, person.id)
    is_owed = listed.has(head) and not is_drawn(frame, person.id)
    expect listed.count(id => id == person.id) == if is_owed { 1 } else { 0 }
  }

  for marker in frame.markers {
    expect is_outside(frame, marker.spot)
      and distance(marker.at, place_of(frame, marker.spot)) < 1e-6
  }

  window = frame.camera.window
  labels = frame.pointers.filter_map(pointer => pointer.label)
    + frame.markers.filter_map(marker => marker.label)
  for index, label in labels {
    expect 0 <= label.left <= Int(window.width) - label.width
    expect 0 <= label.top <= Int(window.height) - label.height
    expect not labels[..index].any(other => overlap(label, other))
  }
}

test "markers are those of the plain version, and stay put while nothing moves" (seed: u32) {
  var world = World { rng: random.new(seed) }
  for _ in 0..6 {
    world.act()
    for _ in 0..5 {
      expect_sound(world.zed.frame(world.now))
      world.now += 140ms
    }

    frame = world.zed.frame(world.now)
    expect_sound(frame)
    plain = world.plain_markers(frame)
    expect frame.markers.map(marker => (marker.ids, marker.text, marker.spot))
      == plain.map(marker => (marker.ids, marker.text, marker.spot))

    world.now += 20ms
    expect world.zed.frame(world.now).markers == frame.markers
  }
}
