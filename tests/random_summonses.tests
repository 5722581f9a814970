// Four people summon, stop and pan at random. Each update can reach anyone at any later time, any
// number of times, or never. Then some of their windows die, and the rest hear one another again.

import json
import random
import tagalong { Room, Update }
import ./harness { Scene, Setup }
import ./helpers { due, join, slide }

// The model names a summons by its place in `World.made`, and keeps whole sets of them.
type Made { maker: Text, knew: Set<Int> }
type Sent { json: Text, knew: Set<Int>, summons: Int? }

type World {
  rng: random.Rng,
  scene: Scene = Scene {
    rooms: ["cy", "ann", "ed", "bo"].map(id => join(id)),
    setup: Setup { tick: 100ms },
  },
  made: List<Made> = [],
  knows: List<Set<Int>> = List.filled(4, Set<Int>()),
  heard: List<Set<Int>> = List.filled(4, Set<Int>()),  // In their makers' own updates.
  declined: List<Set<Int>> = List.filled(4, Set<Int>()),
  mail: List<Sent> = [],
}

fn World.summon(edit self, who: Int) {
  @scene.rooms[who].summon()
  @made.push(Made { maker: @scene.rooms[who].id, knew: @knows[who] })
  @knows[who].add(@made.size - 1)
}

fn World.send(edit self, who: Int) {
  update = @scene.rooms[who].next_update(@scene.now) else return
  is_presenting = update.presence is :here(state) and state.role is :presenting(_)
  summons = if is_presenting {
    @made.find_last_where(made => made.maker == update.from)
  } else {
    none
  }

  @mail.push(Sent { json: json.encode(update), knew: @knows[who], summons })
}

// A recent update is likelier to arrive than an old one.
fn World.hear(edit self, who: Int) {
  if @mail.is_empty() { return }
  sent = @mail[@mail.size - 1 - @rng.below(1 + @rng.below(@mail.size))]
  is_newest = @scene.rooms[who].receive(json.decode<Update>(sent.json), @scene.now)
  if is_newest and sent.summons is some(summons) { @heard[who].add(summons) }
  @knows[who].add_all(sent.knew)
}

fn World.pan(edit self, who: Int) {
  @scene.rooms[who].pan(100.0, 0.0)
  @declined[who].add_all(@heard[who])
}

fn World.act(edit self, who: Int) {
  match @rng.below(20) {
    0..=1 => @summon(who)
    2 => @scene.rooms[who].stop_presenting()
    3 => @pan(who)
    4..=9 => @send(who)
    else => @hear(who)
  }
}

// Says whether `who` knows of a summons by `maker` that, as far as they know, wasn't taken over.
fn World.may_stand(self, who: Int, maker: Str) -> Bool {
  known = @knows[who]
  known.any(
    summons => @made[summons].maker == maker
      and not known.any(later => @made[later].knew.has(summons))
  )
}

// Says whether `who` has panned since hearing the last summons that they heard from `maker`.
fn World.has_declined(self, who: Int, maker: Str) -> Bool {
  last = @heard[who].keys().filter(summons => @made[summons].maker == maker).max()
  last is some(summons) and @declined[who].has(summons)
}

// Nobody here chooses to follow, so only a summons can move a view.
fn World.expect_no_ghost(edit self, who: Int) {
  before = @scene.rooms[who].camera
  frame = @scene.rooms[who].frame(@scene.now)
  if frame.presenter is some(presenter) { expect @may_stand(who, presenter) }
  if frame.leaders.first() is some(leader) {
    expect frame.presenter == leader and not @has_declined(who, leader)
  } else {
    expect frame.camera == before
  }
}

fn after_muddle(seed: u32) -> (Scene, random.Rng) {
  var world = World { rng: random.new(seed) }
  for _ in 0..world.rng.below(200) {
    world.scene.now += 50ms
    who = world.rng.below(4)
    world.act(who)
    if world.rng.below(2) == 0 { world.expect_no_ghost(who) }
  }

  for _ in 0..world.rng.below(4) {
    _ = world.scene.rooms.remove(world.rng.below(world.scene.rooms.size))
  }

  world.scene.run_for(3s)
  (world.scene, world.rng)
}

// Opens a window that has heard just one update.
fn Scene.let_in(edit self, id: Str, edit rng: random.Rng) {
  var newcomer = join(id)
  @now += 1s
  newcomer.receive(due(edit @rooms[rng.below(@rooms.size)], @now), @now)
  @rooms.push(newcomer)
}

test "whatever came before, the room comes to the lowest id of those who summon next" (seed: u32) {
  var (scene, rng) = after_muddle(seed)
  scene.let_in(["al", "di", "zed"][rng.below(3)], edit rng)

  var makers = List<Text>()
  rng.shuffle(edit scene.rooms)
  for edit room in scene.rooms[..1 + rng.below(2)] {
    room.summon()
    makers.push(room.id)
  }

  scene.run_for(1s)
  scene.expect_all_with(makers.sorted()[0])
}

test "once the newest talk ends, nobody is moved until a newcomer summons" (seed: u32) {
  var (scene, _) = after_muddle(seed)
  scene.rooms[0].summon()
  scene.rooms[0].look_at(slide(-5000.0, 0.0))
  scene.run_for(1s)
  scene.rooms[0].stop_presenting()
  scene.run_for(2s)
  for edit room in scene.rooms {
    frame = room.frame(scene.now)
    expect frame.presenter is none and frame.leaders.is_empty()
    expect frame.camera.view == slide(-5000.0, 0.0)
  }

  var newcomer = join("zed")
  newcomer.summon()
  scene.rooms.push(newcomer)
  scene.run_for(1s)
  scene.expect_all_with("zed")
}

test "a newcomer summons at once, and all soon agree, whether the presenter is alive or not" (
  seed: u32,
) {
  var (scene, rng) = after_muddle(seed)
  scene.rooms[0].summon()
  scene.run_for(1s + rng.below(10) * 100ms)
  if rng.below(2) == 0 { _ = scene.rooms.remove(0) }

  var newcomer = join(["al", "di", "zed"][rng.below(3)])
  newcomer.summon()
  scene.rooms.push(newcomer)
  scene.run_for(2500ms)
  scene.expect_all_with(scene.rooms[0].frame(scene.now).presenter else panic("nobody won"))
}

test "once the talk of a newcomer who summoned at once ends, no dead window moves anyone" (
  seed: u32,
) {
  var (scene, rng) = after_muddle(seed)
  for edit room in scene.rooms { room.stop_presenting() }
  scene.run_for(1s)

  id = ["al", "di", "zed"][rng.below(3)]
  var newcomer = join(id)
  newcomer.look_at(slide(-5000.0, 0.0))
  for _ in 0..=rng.below(8) { newcomer.summon() }
  scene.rooms.insert(0, newcomer)
  scene.run_for(3s)
  scene.expect_all_with(id)

  scene.rooms[0].stop_presenting()
  for time in [1s, 30s] {
    scene.run_for(time)
    for edit room in scene.rooms {
      frame = room.frame(scene.now)
      expect frame.presenter is none and frame.leaders.is_empty() and frame.waiting_for is none
      expect frame.camera.view == slide(-5000.0, 0.0)
    }
  }
}

// Until then, they may differ over a dead window whose last update only some of them heard.
test "after any muddle, all agree once the dead windows have timed out" (seed: u32) {
  var (scene, _) = after_muddle(seed)
  if scene.rooms.size < 4 { scene.run_for(28s) }
  presenters = List.filled_by(scene.rooms.size, who => scene.rooms[who].frame(scene.now).presenter)
  expect presenters.all(presenter => presenter == presenters[0])
}
