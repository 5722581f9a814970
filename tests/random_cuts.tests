// Connections are lost at random.

import random
import tagalong { Room, Update }
import ./harness { Cut, Scene, Setup, meet }
import ./helpers { due, follows, join }

const ids: List<Text> = ["cy", "ann", "di", "bo"]

// Any update may be lost, so summonses tie, requests cross, and each room knows something else.
fn muddled(edit rng: random.Rng) -> List<Room> {
  var rooms = meet(ids.join(" "))
  for tick in 0..rng.below(60) {
    now = tick * 100ms
    who = rng.below(4)
    match rng.below(12) {
      0..=2 => rooms[who].follow(ids[rng.below(4)]) catch _ {}
      3..=4 => rooms[who].summon()
      5 => rooms[who].stop_presenting()
      6 => rooms[who].pan(100.0, 0.0)
      else => {}
    }

    update = rooms[who].next_update(now) else continue
    for edit room in rooms {
      if rng.below(3) > 0 { room.receive(update, now) }
    }
  }

  rooms
}

test "whatever came before, hearing nothing only turns following into waiting" (seed: u32) {
  var rng = random.new(seed), rooms = muddled(edit rng)
  for edit room in rooms {
    leader = room.frame(6s).leaders.first() else continue
    for ms in 29_000..37_000 by 100 {
      frame = room.frame(ms * 1ms)
      expect (frame.leaders.first() else frame.waiting_for) == leader
    }

    expect room.frame(1000h).waiting_for == leader
  }
}

test "after any cuts, everyone follows just as they would have without them" (seed: u32) {
  var rng = random.new(seed)
  var scene = Scene { rooms: muddled(edit rng), setup: Setup { tick: 250ms }, now: 6s }
  scene.run_to(10s)
  var uncut = copy scene

  // Each direction between two people has its own cut, and about half outlast the timeout.
  for from in ids {
    for to in ids {
      starts = 10s + rng.below(10_000) * 1ms
      scene.setup.cuts.push(Cut { from, to, starts, ends: starts + rng.below(60_000) * 1ms })
    }
  }

  scene.setup.takes_turns = true
  expect_alike(edit scene, edit uncut, 85s)

  // The end of the talk tells those who chose from those who were summoned.
  for id in ids {
    scene.room(id).stop_presenting()
    uncut.room(id).stop_presenting()
  }

  scene.setup.takes_turns = false
  expect_alike(edit scene, edit uncut, 87s)
}

fn expect_alike(edit scene: Scene, edit uncut: Scene, time: Duration) {
  scene.run_to(time)
  uncut.run_to(time)
  for id in ids {
    ours = scene.frame(id)
    theirs = uncut.frame(id)
    expect follows(ours) == follows(theirs) and ours.presenter == theirs.presenter
    expect ours.waiting_for is none and ours.is_settled
  }
}

// A plain version of the rules, for Zed alone. The others hear each other, and he only hears some
// of their updates. Summonses are numbered as they're made, and each takes over from all before it.
type Model {
  leader: Text? = none,  // Whom he follows or waits for.
  is_summoned: Bool = false,
  heard: Map<Text, Duration> = Map(),  // It has nobody whose goodbye he has heard.
  newest_known: Int = 0,
  newest_heard: Int = 0,
}

// `talk` is the number of the newest summons when the update was sent.
fn Model.hear(edit self, update: Update, talk: Int, now: Duration) {
  if talk > @newest_known and @is_summoned { @let_go() }
  @newest_known = max(@newest_known, talk)
  :here(state) = update.presence else {
    _ = @heard.swap_remove(update.from)
    if @leader == update.from { @let_go() }
    return
  }

  @heard[update.from] = now
  if state.role is not :presenting(_) {
    if @leader == update.from and @is_summoned { @let_go() }
  } else if talk == @newest_known and talk > @newest_heard {
    @newest_heard = talk
    if @leader != update.from { @is_summoned = true }
    @leader = update.from
  }
}

fn Model.let_go(edit self) {
  @leader = none
  @is_summoned = false
}

fn Model.is_here(self, id: Str, now: Duration) -> Bool {
  @heard.get(id) is some(time) and now - time < 30s
}

// The others decline each summons, so that Zed is in no chain.
fn announce(edit others: [Room], from: Int, now: Duration) -> Update {
  update = due(edit others[from], now)
  for edit room in others {
    room.receive(update, now)
    room.stop_following()
  }

  update
}

test "amid goodbyes, talks and late updates, a room waits and follows as a plain version does" (
  seed: u32,
) {
  var rng = random.new(seed), others = meet(ids.join(" ")), zed = join("zed"), model = Model {}
  var mail = List<(Update, Int)>(), talk = 0, now = 0s
  for _ in 0..200 {
    now += 1s
    who = rng.below(others.size)
    match rng.below(40) {
      0..=1 => {
        others[who].summon()
        talk += 1
        _ = announce(edit others, who, now - 1s)
      }
      2 => others[who].stop_presenting()
      3 if others.size > 1 => mail.push((others.remove(who).leave(now), talk))
      4 => {
        zed.pan(1.0, 0.0)
        model.let_go()
      }
      5..=7 if model.is_here(others[who].id, now - 1s) => {
        zed.follow(others[who].id)
        model.leader = others[who].id
        model.is_summoned = false
      }
      8..=11 => now += rng.below(40) * 1s
      _ if mail.is_empty() => {}
      else => {
        (update, its_talk) = mail[mail.size - 1 - rng.below(min(mail.size, 12))]
        if zed.receive(update, now) { model.hear(update, its_talk, now) }
      }
    }

    for from in 0..others.size { mail.push((announce(edit others, from, now), talk)) }

    before = zed.camera
    frame = zed.frame(now)
    is_here = model.leader is some(id) and model.is_here(id, now)
    expect frame.leaders.first() == if is_here { model.leader } else { none }
    expect frame.waiting_for == if is_here { none } else { model.leader }
    expect is_here or frame.camera == before
  }
}
