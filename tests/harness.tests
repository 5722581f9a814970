// Passes updates among rooms. `exchange` does so once, `run` does so on each tick, and a `Scene`
// also keeps the time and finds people by their ids.

import json
import tagalong { Frame, Room, Update }
import ./helpers { expect_at, join }

// Updates from one person to another are lost from `starts` until `ends`. None means anyone.
pub data Cut { from: Text?, to: Text?, starts: Duration = 0s, ends: Duration = 1000h }

fn Cut.loses(self, from: Str, to: Str, now: Duration) -> Bool {
  (@from is none or @from == from) and (@to is none or @to == to) and @starts <= now < @ends
}

// How updates are exchanged.
pub data Setup {
  tick: Duration = 20ms,
  cuts: List<Cut> = [],

  // Each update arrives before the next room sends. Otherwise all of a tick's updates cross.
  takes_turns: Bool = false,

  // Each room reads a frame after each exchange. Otherwise it may not act on what it has heard
  // until it next sends, so a test's input can come first, and no labels are placed.
  reads_frames: Bool = false,
}

pub fn no_server(update: Update) -> Update? { update }

// Sends each update that's due to everyone, as JSON. `server` may change it or drop it on the way.
pub fn exchange(
  edit rooms: [Room],
  now: Duration,
  setup: Setup = Setup {},
  server: fn(Update) -> Update? = no_server,
) {
  var mail = List<Update>()
  for sender in 0..rooms.size {
    if rooms[sender].next_update(now) is some(sent) and server(sent) is some(passed_on) {
      mail.push(json.decode<Update>(json.encode(passed_on)))
    }

    if setup.takes_turns { deliver(edit mail, edit rooms, now, setup.cuts) }
  }

  deliver(edit mail, edit rooms, now, setup.cuts)
  if setup.reads_frames {
    for edit room in rooms { _ = room.frame(now) }
  }
}

fn deliver(edit mail: List<Update>, edit rooms: [Room], now: Duration, cuts: [Cut]) {
  for update in mail {
    for edit room in rooms {
      if not cuts.any(cut => cut.loses(update.from, room.id, now)) { room.receive(update, now) }
    }
  }

  mail.clear()
}

// Exchanges updates on each tick, including at both of these times.
pub fn run(edit rooms: [Room], from: Duration, to: Duration, setup: Setup = Setup {}) {
  for ticks in 0..=(to - from).ms() / setup.tick.ms() {
    exchange(edit rooms, from + ticks * setup.tick, setup)
  }
}

// Laptops that have all heard of one another at time 0.
pub fn meet(ids: Str) -> List<Room> {
  var rooms = ids.words().map(id => join(id))
  exchange(edit rooms, 0s)
  rooms
}

pub data Scene { rooms: List<Room>, setup: Setup = Setup {}, now: Duration = 0s }

// Laptops that have only just opened, and read a frame on each tick as an app would.
pub fn Scene.new(ids: Str) -> Scene {
  Scene { rooms: ids.words().map(id => join(id)), setup: Setup { reads_frames: true } }
}

pub fn Scene.room(self, id: Str) -> edit Room {
  @rooms.first_where(room => room.id == id) else panic("nobody has that id")
}

pub fn Scene.frame(edit self, id: Str) -> Frame {
  now = @now
  @room(id).frame(now)
}

pub fn Scene.frame_at(edit self, time: Duration, id: Str) -> Frame {
  @run_to(time)
  @frame(id)
}

pub fn Scene.cut_off(edit self, id: Str, starts: Duration, ends: Duration = 1000h) {
  @setup.cuts.push(Cut { from: id, to: none, starts, ends })
  @setup.cuts.push(Cut { from: none, to: id, starts, ends })
}

// Exchanges updates on each later tick, up to and including the one at `time`.
pub fn Scene.run_to(edit self, time: Duration, server: fn(Update) -> Update? = no_server) {
  while @now < time {
    @now += @setup.tick
    exchange(edit @rooms, @now, @setup, server)
  }
}

pub fn Scene.run_for(edit self, time: Duration) { @run_to(@now + time) }

// Runs until `time`, when one person asks to follow another, and may be refused.
pub fn Scene.ask(edit self, time: Duration, follower: Str, leader: Str) {
  @run_to(time)
  @room(follower).follow(leader) catch _ {}
}

// Expects everyone to name this presenter and to follow them, or to follow nobody if there's none.
// If `at` is given, they all have to be at rest there.
pub fn Scene.expect_all_with(edit self, presenter: Str?, at: F64? = none) {
  for edit room in @rooms {
    frame = room.frame(@now)
    leaders = if room.id == presenter { "" } else { presenter else "" }
    expect frame.presenter == presenter and frame.leaders.join(" ") == leaders
    if at is some(x) { expect_at(frame, x, leaders) }
  }
}
