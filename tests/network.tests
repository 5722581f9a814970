// Four people act at the same time, on clocks that disagree, over a network that delays, reorders,
// repeats and loses their updates.

import json
import random
import tagalong { Camera, Frame, Pixel, Point, Room, Update, Window }
import ./helpers { covers, follows, join }

const ids: List<Text> = ["cy", "ann", "di", "bo"]
const tick = 40ms

type Parcel { to: Int, arrives: Duration, json: Text }

type World {
  rng: random.Rng,
  rooms: List<Room> = ids.map(id => join(id)),
  pointed_at: List<Point?> = [none, none, none, none],
  mail: List<Parcel> = [],
  now: Duration = 0s,
}

fn World.clock(self, who: Int) -> Duration { @now + (who - 1) * 7h }
fn World.frame(edit self, who: Int) -> Frame { @rooms[who].frame(@clock(who)) }

fn World.act(edit self, who: Int) {
  now = @clock(who)
  x = F64(@rng.below(300))
  y = F64(@rng.below(300))
  edit room = @rooms[who]
  match @rng.below(12) {
    0..=4 => room.follow(ids[@rng.below(4)]) catch _ {}
    5 => room.summon()
    6 => room.stop_presenting()
    7 => room.zoom(0.5 + x / 200.0, x, y)
    8 => room.resize(Window {
      width: u32(300 + @rng.below(2000)),
      height: u32(300 + @rng.below(2000)),
    })
    9 => {
      room.pan(x - 150.0, y - 150.0)
      panned = room.camera
      frame = room.frame(now)
      expect frame.leaders.is_empty() and frame.camera == panned
    }
    else => {
      room.point_at(x, y, now)
      @pointed_at[who] = room.camera.to_canvas(x, y)
    }
  }
}

fn World.step(edit self, is_lossy: Bool) {
  @now += tick
  for who in 0..4 {
    update = @rooms[who].next_update(@clock(who)) else continue
    for to in 0..4 {
      for _ in 0..if is_lossy { @rng.below(3) } else { 1 } {
        delay = @rng.below(if is_lossy { 900 } else { 100 }) * 1ms
        @mail.push(Parcel { to, arrives: @now + delay, json: json.encode(update) })
      }
    }
  }

  for parcel in @mail.filter(parcel => parcel.arrives <= @now) {
    @rooms[parcel.to].receive(json.decode<Update>(parcel.json), @clock(parcel.to))
  }

  @mail.retain(parcel => parcel.arrives > @now)
  for who in 0..4 { expect has_no_circle(@frame(who)) }
}

// Takes away those whom nobody follows, again and again. Only a circle would be left.
fn has_no_circle(frame: Frame) -> Bool {
  var left = frame.people
  for _ in frame.people {
    left = left.filter(person => left.any(other => other.leader == person.id))
  }

  left.is_empty()
}

// A pointer that only rounding puts outside the window is drawn on its edge.
fn drawn_at(point: Point?, camera: Camera) -> Pixel? {
  at = camera.to_window(try point)
  nearest = Pixel {
    x: at.x.clamp(0.0, F64(camera.window.width)),
    y: at.y.clamp(0.0, F64(camera.window.height)),
  }

  if (at.x - nearest.x).abs() <= 0.001 and (at.y - nearest.y).abs() <= 0.001 {
    nearest
  } else {
    none
  }
}

test "after a muddle, everyone agrees, and each follower sees all that their leader sees" (
  seed: u32,
) {
  var world = World { rng: random.new(seed) }
  for _ in 0..50 {
    for who in 0..4 {
      if world.rng.below(8) == 0 { world.act(who) }
    }

    world.step(is_lossy: true)
  }

  // This is long enough to settle, and too short for any pointer to have faded.
  for _ in 0..75 { world.step(is_lossy: false) }

  frames = List.filled_by(4, who => world.frame(who))
  for who, frame in frames {
    expect frame.is_settled and frame.people.size == 4
    expect follows(frame) == follows(frames[0]) and frame.presenter == frames[0].presenter
    for other, id in ids {
      if frame.leaders.has(id) { expect covers(frame.camera.view, frames[other].camera.view) }
      if other == who { continue }

      shown = frame.pointers.first_where(pointer => pointer.id == id)?.at
      expect shown == drawn_at(world.pointed_at[other], frame.camera)
    }
  }
}

type Who = Int where 0 <= it <= 3

type Event =
  | hear(from: Who, leader: Who?, Update)
  | follow(Who)
  | summon
  | resize(Window)
  | wait(Duration)

test "no update, however wild, makes a circle or a frame that can't be drawn" (events: [Event]) {
  var room = join(ids[0]), now = 0s
  for event in events {
    match event {
      :hear(from, leader, wild) => {
        var update = Update { ..wild, from: ids[from] }
        if edit update.presence is :here(state) and leader is some(who) {
          state.role = :following(ids[who])
        }

        room.receive(update, now)
      }
      :follow(who) => room.follow(ids[who]) catch _ {}
      :summon => room.summon()
      :resize(window) => room.resize(window)
      :wait(time) => now += time
    }

    frame = room.frame(now)
    expect has_no_circle(frame) and frame.camera.zoom().is_finite() and frame.camera.zoom() > 0.0
    expect frame.pointers.all(pointer => 0.0 < pointer.opacity <= 1.0)
    expect frame.markers.all(marker => frame.camera.window.has(marker.at))
  }
}
