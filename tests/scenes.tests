// Rooms that exchange due updates as JSON, and read frames, once in each tick.

import json
import tagalong { Frame, Room, Update }
import ./helpers { join, slide }

// Updates from one person to another are lost from `starts` until `ends`. None means anyone.
pub data Cut { from: Text?, to: Text?, starts: Duration = 0s, ends: Duration = 1000h }

fn Cut.loses(self, from: Str, to: Str, now: Duration) -> Bool {
  (@from is none or @from == from) and (@to is none or @to == to) and @starts <= now < @ends
}

pub data Scene {
  rooms: List<Room>,
  cuts: List<Cut> = [],
  tick: Duration = 20ms,
  now: Duration = 0s,
}

pub fn Scene.new(ids: Str) -> Scene { Scene { rooms: ids.words().map(id => join(id)) } }

pub fn Scene.room(self, id: Str) -> edit Room {
  @rooms.first_where(room => room.id == id) else panic("nobody has that id")
}

pub fn Scene.frame(edit self, id: Str) -> Frame {
  now = @now
  @room(id).frame(now)
}

pub fn Scene.cut_off(edit self, id: Str, starts: Duration, ends: Duration = 1000h) {
  @cuts.push(Cut { from: id, to: none, starts, ends })
  @cuts.push(Cut { from: none, to: id, starts, ends })
}

pub fn Scene.run_to(edit self, time: Duration) { @run_through(time, update => update) }

// Each update goes through `server` on its way, and may be dropped.
pub fn Scene.run_through(edit self, time: Duration, server: fn(Update) -> Update?) {
  while @now < time {
    now = @now
    var mail = List<Update>()
    for edit room in @rooms {
      sent = room.next_update(now) else continue
      passed_on = server(sent) else continue
      mail.push(json.decode<Update>(json.encode(passed_on)))
    }

    for edit room in @rooms {
      for update in mail {
        is_lost = @cuts.any(cut => cut.loses(update.from, room.id, now))
        if not is_lost { room.receive(update, now) }
      }

      _ = room.frame(now)
    }

    @now += @tick
  }
}

// Runs until `time`, when one person asks to follow another, and may be refused.
pub fn Scene.ask(edit self, time: Duration, follower: Str, leader: Str) {
  @run_to(time)
  @room(follower).follow(leader) catch _ {}
}

// Expects this person to be at rest at `x`, behind these leaders, and waiting for nobody.
pub fn Scene.expect_at(edit self, id: Str, x: F64, leaders: Str = "") {
  frame = @frame(id)
  expect frame.leaders.join(" ") == leaders and frame.waiting_for is none
  expect frame.is_settled and frame.camera.view.center == slide(x, 450.0).center
}
