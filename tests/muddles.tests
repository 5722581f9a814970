// Four people summon, stop and pan at random. Each update can reach anyone at any later time, any
// number of times, or never. Then some of their windows die, and the rest hear one another again.

import json
import random
import tagalong { Room, Update }
import ./helpers { due, exchange, join }

type Sent { json: Text }

type World {
  rng: random.Rng,
  rooms: List<Room> = ["cy", "ann", "ed", "bo"].map(id => join(id)),
  mail: List<Sent> = [],
  now: Duration = 0s,
}

fn World.send(edit self, who: Int) {
  update = @rooms[who].next_update(@now) else return
  @mail.push(Sent { json: json.encode(update) })
}

// A recent update is likelier to arrive than an old one.
fn World.hear(edit self, who: Int) {
  if @mail.is_empty() { return }
  sent = @mail[@mail.size - 1 - @rng.below(1 + @rng.below(@mail.size))]
  @rooms[who].receive(json.decode<Update>(sent.json), @now)
}

fn World.act(edit self, who: Int) {
  match @rng.below(20) {
    0..=1 => @rooms[who].summon()
    2 => @rooms[who].stop_presenting()
    3 => @rooms[who].pan(100.0, 0.0)
    4..=9 => @send(who)
    else => @hear(who)
  }
}

fn World.flow(edit self, time: Duration) {
  for _ in 0..time.ms() / 100 {
    @now += 100ms
    exchange(edit @rooms, @now)
  }
}

fn after_muddle(seed: u32) -> World {
  var world = World { rng: random.new(seed) }
  for _ in 0..world.rng.below(200) {
    world.now += 50ms
    world.act(world.rng.below(4))
  }

  for _ in 0..world.rng.below(4) { _ = world.rooms.remove(world.rng.below(world.rooms.size)) }
  world.flow(3s)
  world
}

// Opens a window that has heard just one update.
fn World.let_in(edit self, id: Str) {
  var newcomer = join(id)
  @now += 1s
  newcomer.receive(due(edit @rooms[@rng.below(@rooms.size)], @now), @now)
  @rooms.push(newcomer)
}

fn World.expect_all_with(edit self, presenter: Str) {
  for edit room in @rooms {
    frame = room.frame(@now)
    expect frame.presenter == presenter
    expect if room.id == presenter {
      frame.leaders.is_empty()
    } else {
      frame.leaders == [presenter]
    }
  }
}

test "whatever came before, the room comes to the lowest id of those who summon next" (seed: u32) {
  var world = after_muddle(seed)
  world.let_in(["al", "di", "zed"][world.rng.below(3)])

  var makers = List<Text>()
  world.rng.shuffle(edit world.rooms)
  for edit room in world.rooms[..1 + world.rng.below(2)] {
    room.summon()
    makers.push(room.id)
  }

  world.flow(1s)
  world.expect_all_with(makers.sorted()[0])
}
