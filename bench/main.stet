// Times one room among many people, who all move their pointers in its window and follow someone.
// One long chain, in order of id, is the worst case for finding circles.

import random
import tagalong { Point, Pointing, Room, State, Update, View, Window }

const window = Window { width: 1920, height: 1080 }
const view = View { center: Point { x: 960.0, y: 540.0 }, width: 1920.0, height: 1080.0 }
const frames = 120

fn time_per_frame(people: Int, is_chain: Bool) -> Duration {
  ids = List.filled_by(people, n => "person {n.zero_pad(5)}")
  var room = Room.new("me", "Me", window, view), rng = random.new(1)
  started = Clock.monotonic()
  for tick in 0..frames {
    now = tick * 16ms
    for n in tick % 6..people by 6 {
      at = Point { x: rng.float() * 1920.0, y: rng.float() * 1080.0 }
      var state = State { name: ids[n], window, view, pointer: Pointing { at, moved_ms: now.ms() } }
      if n + 1 < people {
        state.role = :following(ids[if is_chain { n + 1 } else { people - 1 }])
      }

      room.receive(
        Update { from: ids[n], sequence: tick, sent_ms: now.ms(), presence: :here(state) },
        now,
      )
    }

    if tick == 6 { room.follow(ids[0]) }
    _ = room.next_update(now)
    _ = room.frame(now)
  }

  (Clock.monotonic() - started) / frames
}

fn main() {
  for people in [10, 100, 1000] {
    audience = time_per_frame(people, is_chain: false)
    chain = time_per_frame(people, is_chain: true)
    Console.print("{people} people: {audience} a frame as an audience, and {chain} as a chain")
  }
}
