// Four people summon, stop and pan at random. Each update can reach anyone at any later time, any
// number of times, or never. Then some of their windows die, and the rest hear one another again.

import json
import random
import tagalong { Room, Update }
import ./helpers { due, exchange, join, slide }

// The model names a summons by its place in `World.made`, and keeps whole sets of them.
type Made { maker: Text, knew: Set<Int> }
type Sent { json: Text, knew: Set<Int>, summons: Int? }

type World {
  rng: random.Rng,
  rooms: List<Room> = ["cy", "ann", "ed", "bo"].map(id => join(id)),
  made: List<Made> = [],
  knows: List<Set<Int>> = List.filled(4, Set<Int>()),
  heard: List<Set<Int>> = List.filled(4, Set<Int>()),  // In their makers' own updates.
  declined: List<Set<Int>> = List.filled(4, Set<Int>()),
  mail: List<Sent> = [],
  now: Duration = 0s,
}

fn World.summon(edit self, who: Int) {
  @rooms[who].summon()
  @made.push(Made { maker: @rooms[who].id, knew: @knows[who] })
  @knows[who].add(@made.size - 1)
}

fn World.send(edit self, who: Int) {
  update = @rooms[who].next_update(@now) else return
  is_presenting = update.presence is :here(state) and state.role is :presenting(_)
  summons = if is_presenting {
    @made.find_last_where(made => made.maker == update.from)
  } else {
    none
  }

  @mail.push(Sent { json: json.encode(update), knew: @knows[who], summons })
}

// A recent update is likelier to arrive than an old one.
fn World.hear(edit self, who: Int) {
  if @mail.is_empty() { return }
  sent = @mail[@mail.size - 1 - @rng.below(1 + @rng.below(@mail.size))]
  is_newest = @rooms[who].receive(json.decode<Update>(sent.json), @now)
  if is_newest and sent.summons is some(summons) { @heard[who].add(summons) }
  @knows[who].add_all(sent.knew)
}

fn World.pan(edit self, who: Int) {
  @rooms[who].pan(100.0, 0.0)
  @declined[who].add_all(@heard[who])
}

fn World.act(edit self, who: Int) {
  match @rng.below(20) {
    0..=1 => @summon(who)
    2 => @rooms[who].stop_presenting()
    3 => @pan(who)
    4..=9 => @send(who)
    else => @hear(who)
  }
}

// Says whether `who` knows of a summons by `maker` that, as far as they know, wasn't taken over.
fn World.may_stand(self, who: Int, maker: Str) -> Bool {
  known = @knows[who]
  known.any(
    summons => @made[summons].maker == maker
      and not known.any(later => @made[later].knew.has(summons))
  )
}

// Says whether `who` has panned since hearing the last summons that they heard from `maker`.
fn World.has_declined(self, who: Int, maker: Str) -> Bool {
  last = @heard[who].keys().filter(summons => @made[summons].maker == maker).max()
  last is some(summons) and @declined[who].has(summons)
}

// Nobody here chooses to follow, so only a summons can move a view.
fn World.expect_no_ghost(edit self, who: Int) {
  before = @rooms[who].camera
  frame = @rooms[who].frame(@now)
  if frame.presenter is some(presenter) { expect @may_stand(who, presenter) }
  if frame.leaders.first() is some(leader) {
    expect frame.presenter == leader and not @has_declined(who, leader)
  } else {
    expect frame.camera == before
  }
}

fn World.flow(edit self, time: Duration) {
  for _ in 0..time.ms() / 100 {
    @now += 100ms
    exchange(edit @rooms, @now)
  }
}

fn after_muddle(seed: u32) -> World {
  var world = World { rng: random.new(seed) }
  for _ in 0..world.rng.below(200) {
    world.now += 50ms
    who = world.rng.below(4)
    world.act(who)
    if world.rng.below(2) == 0 { world.expect_no_ghost(who) }
  }

  for _ in 0..world.rng.below(4) { _ = world.rooms.remove(world.rng.below(world.rooms.size)) }
  world.flow(3s)
  world
}

// Opens a window that has heard just one update.
fn World.let_in(edit self, id: Str) {
  var newcomer = join(id)
  @now += 1s
  newcomer.receive(due(edit @rooms[@rng.below(@rooms.size)], @now), @now)
  @rooms.push(newcomer)
}

fn World.expect_all_with(edit self, presenter: Str) {
  for edit room in @rooms {
    frame = room.frame(@now)
    expect frame.presenter == presenter
    expect if room.id == presenter {
      frame.leaders.is_empty()
    } else {
      frame.leaders == [presenter]
    }
  }
}

test "whatever came before, the room comes to the lowest id of those who summon next" (seed: u32) {
  var world = after_muddle(seed)
  world.let_in(["al", "di", "zed"][world.rng.below(3)])

  var makers = List<Text>()
  world.rng.shuffle(edit world.rooms)
  for edit room in world.rooms[..1 + world.rng.below(2)] {
    room.summon()
    makers.push(room.id)
  }

  world.flow(1s)
  world.expect_all_with(makers.sorted()[0])
}

test "once the newest talk ends, nobody is moved until a newcomer summons" (seed: u32) {
  var world = after_muddle(seed)
  world.rooms[0].summon()
  world.rooms[0].look_at(slide(-5000.0, 0.0))
  world.flow(1s)
  world.rooms[0].stop_presenting()
  world.flow(2s)
  for edit room in world.rooms {
    frame = room.frame(world.now)
    expect frame.presenter is none and frame.leaders.is_empty()
    expect frame.camera.view == slide(-5000.0, 0.0)
  }

  var newcomer = join("zed")
  newcomer.summon()
  world.rooms.push(newcomer)
  world.flow(1s)
  world.expect_all_with("zed")
}

test "a newcomer summons at once, and all soon agree, whether the presenter is alive or not" (
  seed: u32,
) {
  var world = after_muddle(seed)
  world.rooms[0].summon()
  world.flow(1s + world.rng.below(1000) * 1ms)
  if world.rng.below(2) == 0 { _ = world.rooms.remove(0) }

  var newcomer = join(["al", "di", "zed"][world.rng.below(3)])
  newcomer.summon()
  world.rooms.push(newcomer)
  world.flow(2500ms)
  world.expect_all_with(world.rooms[0].frame(world.now).presenter else panic("nobody won"))
}

test "once the talk of a newcomer who summoned at once ends, no dead window moves anyone" (
  seed: u32,
) {
  var world = after_muddle(seed)
  for edit room in world.rooms { room.stop_presenting() }
  world.flow(1s)

  var newcomer = join(["al", "di", "zed"][world.rng.below(3)])
  newcomer.look_at(slide(-5000.0, 0.0))
  for _ in 0..=world.rng.below(8) { newcomer.summon() }
  world.rooms.insert(0, newcomer)
  world.flow(3s)
  world.expect_all_with(world.rooms[0].id)

  world.rooms[0].stop_presenting()
  for time in [1s, 30s] {
    world.flow(time)
    for edit room in world.rooms {
      frame = room.frame(world.now)
      expect frame.presenter is none and frame.leaders.is_empty() and frame.waiting_for is none
      expect frame.camera.view == slide(-5000.0, 0.0)
    }
  }
}

// Until then, they may differ over a dead window whose last update only some of them heard.
test "after any muddle, all agree once the dead windows have timed out" (seed: u32) {
  var world = after_muddle(seed)
  if world.rooms.size < 4 { world.flow(28s) }
  presenters = List.filled_by(world.rooms.size, who => world.rooms[who].frame(world.now).presenter)
  expect presenters.all(presenter => presenter == presenters[0])
}
