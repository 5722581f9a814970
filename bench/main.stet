// Times one room among many people, who all move their pointers in its window and follow someone.
// One long chain, in order of id, is the worst case for finding circles, and for an update's chain.
// Everyone having summoned at some time is the worst case for its history. Everyone being alone
// outside the window is the worst case for markers.

import random
import tagalong { Chain, Known, Link, Point, Pointing, Room, State, Summons, Update, View, Window }

const window = Window { width: 1920, height: 1080 }
const view = View { center: Point { x: 960.0, y: 540.0 }, width: 1920.0, height: 1080.0 }
const frames = 120

// The chain of someone who is behind all of these people.
fn chain_of(ids: [Text]) -> Chain {
  var chain = Chain()
  for n, id in ids {
    chain[id] = Link { leader: ids.get(n + 1), sequence: 0, heard_ms: 0 }
  }

  chain
}

fn time_per_frame(
  people: Int,
  is_chain: Bool,
  summoners: Int = 0,
  is_scattered: Bool = false,
) -> Duration {
  ids = List.filled_by(people, n => "person {n.zero_pad(5)}")
  past = Known { summons: Summons { serial: 1, rank: 1 }, is_taken_over: true }
  history = Map.of(ids[..summoners], id => (id, past))
  var updates = List.filled_by(people, n => {
    first = if is_scattered { people } else if is_chain { n + 1 } else { max(n + 1, people - 1) }
    chain = chain_of(ids[first..])
    Update { from: ids[n], sequence: 0, sent_ms: 0, presence: :left, history, chain }
  })

  var room = Room.new("me", "Me", window, view), rng = random.new(1)
  started = Clock.monotonic()
  for tick in 0..frames {
    now = tick * 16ms
    for n in tick % 6..people by 6 {
      at = Point { x: rng.float() * 1920.0, y: rng.float() * 1080.0 }
      var state = State { name: ids[n], window, view, pointer: Pointing { at, moved_ms: now.ms() } }
      if is_scattered {
        angle = F64(n)
        state.pointer = Pointing {
          at: Point { x: at.x + 1e5 * angle.cos(), y: at.y + 1e5 * angle.sin() },
          moved_ms: now.ms(),
        }
      } else if n + 1 < people {
        state.role = :following(ids[if is_chain { n + 1 } else { people - 1 }])
      }

      edit update = updates[n]
      update.sequence = tick
      update.sent_ms = now.ms()
      update.presence = :here(state)
      room.receive(update, now)
    }

    if tick == 6 and not is_scattered { room.follow(ids[0]) }
    _ = room.next_update(now)
    _ = room.frame(now)
  }

  (Clock.monotonic() - started) / frames
}

fn main() {
  for people in [10, 100, 1000] {
    audience = time_per_frame(people, is_chain: false)
    chain = time_per_frame(people, is_chain: true)
    Console.print("{people} people: {audience} a frame as an audience, and {chain} as a chain")
    for summoners in [10, people] {
      time = time_per_frame(people, is_chain: false, summoners)
      Console.print("  {time} as an audience, of whom {summoners} have summoned")
    }

    scattered = time_per_frame(people, is_chain: false, is_scattered: true)
    Console.print("  {scattered} with each alone outside the window")
  }
}
