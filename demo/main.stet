// Three people share a canvas over a slow network. Prints an SVG of their windows at four moments.

import json
import tagalong { Point, Room, Update, View, Window }
import ./picture { Scene }

const network_delay = 80ms

type Message { arrives: Duration, json: Text }

fn join(name: Str, width: Int, height: Int, x: F64, y: F64) -> Room {
  window = Window.of(width, height) else panic("the demo's windows aren't empty")
  view = View { center: Point { x, y }, width: 500.0, height: 300.0 }

  // A real app needs a new id each time that it starts, such as `uuid.v4(Random.bytes(16))`.
  Room.new(name.lower_ascii(), name, window, view)
}

// What the three people do. An app makes these calls from its input events.
fn act(edit ann: Room, edit bo: Room, edit cy: Room, now: Duration) {
  match now.ms() {
    0 => {
      ann.point_at(240.0, 130.0, now)
      bo.point_at(95.0, 132.0, now)
      cy.point_at(60.0, 60.0, now)
    }
    1000 => ann.summon()
    2000 => ann.zoom(2.0, 470.0, 260.0)
    2200..=2600 => ann.point_at(F64(now.ms() - 2000) / 2.0, 120.0, now)
    4000 => cy.pan(-150.0, -60.0)
    4200 => bo.follow("cy") catch refusal { Log.line("Bo can't follow Cy: {refusal}") }
    else => {}
  }
}

table caption(ms: Int) -> Str? {
  900  => "Each looks where they like. Ann and Bo point at the same note."
  1900 => "Ann summons the others, who each see all that she sees."
  3900 => "They ride along as she zooms in."
  5600 => "Cy pans away, and Bo follows Cy. Idle pointers fade, and markers point to the others."
  else => none
}

pub fn play() -> List<Scene> {
  var rooms = [
    join("Ann", 480, 270, 300.0, 200.0),
    join("Bo", 160, 270, 250.0, 200.0),
    join("Cy", 270, 270, 650.0, 300.0),
  ]
  var network = Deque<Message>(), scenes = List<Scene>()

  for ms in 0..=5600 by 20 {
    now = ms * 1ms
    act(edit rooms[0], edit rooms[1], edit rooms[2], now)

    // Each update goes to everyone. A room ignores its own.
    while network.first() is some(message) and message.arrives <= now {
      update = json.decode<Update>(message.json)
      for edit room in rooms { room.receive(update, now) }
      _ = network.pop_front()
    }

    var frames = List<(Text, tagalong.Frame)>()
    for edit room in rooms {
      if room.next_update(now) is some(update) {
        network.push_back(Message { arrives: now + network_delay, json: json.encode(update) })
      }

      frame = room.frame(now)
      frames.push((room.id, frame))
    }

    if caption(ms) is some(text) { scenes.push(Scene { caption: text, frames }) }
  }

  scenes
}

fn main() { Console.print(picture.draw(play()).text()) }
