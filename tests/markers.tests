// The markers that Zed sees. Nobody reads a frame until a test asks for one.

import tagalong { Frame, Label, LabelSize, Marker, Options, Pixel, Point, Room, View, Window }
import ./harness { Scene }
import ./helpers { distance, due, laptop, phone, slide }

// Someone at a zoom of 1, whose id is their name in lower case.
fn person(
  name: Str,
  x: F64,
  y: F64,
  window: Window = laptop,
  options: Options = Options {},
) -> Room {
  view = View { center: Point { x, y }, width: F64(window.width), height: F64(window.height) }
  Room.new(name.lower_ascii(), name, window, view, options)
}

// Zed is in the last room, and everyone has had a second to meet.
fn with_zed(take others: List<Room>, take zed: Room = person("Zed", 800.0, 450.0)) -> Scene {
  others.push(zed)
  var scene = Scene { rooms: others }
  scene.run_for(1s)
  scene
}

// Points at a place on the canvas.
fn Scene.point(edit self, id: Str, x: F64, y: F64) {
  now = @now
  pixel = @room(id).camera.to_window(Point { x, y })
  @room(id).point_at(pixel.x, pixel.y, now)
}

// Runs for this long, and then describes Zed's markers.
fn Scene.markers_after(edit self, time: Duration) -> Text {
  @run_for(time)
  describe(@frame("zed").markers)
}

fn describe(markers: [Marker]) -> Text {
  markers
    .map(marker => "{marker.text} at {marker.at.x},{marker.at.y} [{marker.ids.join(" ")}]")
    .join("; ")
}

test "a pointer outside the window is a marker on its edge" {
  var scene = with_zed([person("Bo", 800.0, 450.0)])
  (x, y, place) =
    each((2400.0, 850.0, "1600,650"), (800.0, -1000.0, "800,0"), (2400.0, 1350.0, "1600,900"))
  scene.point("bo", x, y)
  expect scene.markers_after(1s) == "Bo at {place} [bo]"
  expect scene.frame("zed").markers[0].spot == Point { x, y }
    and scene.frame("zed").pointers.is_empty()

  scene.point("bo", 1600.0, 450.0)
  expect scene.markers_after(1s) == ""
    and scene.frame("zed").pointers[0].at == Pixel { x: 1600.0, y: 450.0 }
}

test "once a pointer has faded or is hidden, the marker points to the center of the view" {
  var scene = with_zed([person("Bo", -2400.0, 450.0)])
  scene.point("bo", -2400.0, 850.0)
  expect scene.markers_after(5500ms) == "Bo at 0,550 [bo]"
  if each(false, true) {
    scene.room("bo").hide_pointer()
    expect scene.markers_after(100ms) == "Bo at 0,450 [bo]"
  }

  expect scene.markers_after(1500ms) == "Bo at 0,450 [bo]"
  expect scene.markers_after(1m) == "Bo at 0,450 [bo]"

  scene.room("bo").look_at(slide(1500.0, 450.0))
  expect scene.markers_after(1s) == ""
}

test "a pointer that slides out becomes a marker where it left" {
  var scene = with_zed([person("Bo", 800.0, 450.0)]), last = Pixel { x: 1400.0, y: 450.0 }
  scene.point("bo", 1400.0, 450.0)
  scene.run_for(1s)
  for tick in 1..=150 {
    if tick <= 100 {
      scene.point("bo", 1400.0 + F64(tick * 4), 450.0 + F64(tick * 2))
    }

    scene.run_for(20ms)
    frame = scene.frame("zed")
    places = frame.pointers.map(pointer => pointer.at) + frame.markers.map(marker => marker.at)
    expect places is [at] and distance(at, last) <= 8.0
    last = places[0]
  }

  expect scene.markers_after(0s) == "Bo at 1600,610 [bo]"
}

test "the marker of someone who pans steadily moves steadily" {
  var scene = with_zed([person("Bo", 2400.0, 450.0)]), last = Pixel { x: 1600.0, y: 450.0 }
  expect scene.markers_after(0s) == "Bo at 1600,450 [bo]"
  for tick in 1..=150 {
    if tick <= 100 { scene.room("bo").pan(0.0, 4.0) }
    scene.run_for(20ms)
    markers = scene.frame("zed").markers
    expect markers is [marker] and distance(marker.at, last) <= 4.0
    last = markers[0].at
  }

  expect last == Pixel { x: 1600.0, y: 650.0 }
}

test "a party has one marker, and our own has none" {
  var scene = with_zed([
    person("Di", 800.0, 450.0),
    person("Cy", 800.0, 450.0),
    person("Bo", 800.0, 450.0),
    person("Ann", 800.0, 3000.0),
  ])
  scene.room("ann").summon()
  scene.run_for(1s)
  scene.room("di").follow("cy")
  scene.room("zed").look_at(slide(800.0, 450.0))
  expect scene.markers_after(1s) == "Ann +3 at 800,900 [ann bo cy di]"
  expect describe(scene.frame("ann").markers) == "Zed at 800,0 [zed]"

  scene.room("zed").follow("bo")
  scene.point("ann", 9000.0, 3000.0)
  scene.point("di", -9000.0, 3000.0)
  expect scene.markers_after(0s) == "" and scene.markers_after(1s) == ""
  expect scene.frame("ann").markers.is_empty()
}

test "a party goes by its head's spot, wherever the others are" {
  var scene = with_zed([person("Ann", 2400.0, 450.0), person("Bo", 800.0, 450.0)])
  scene.room("ann").follow("bo")
  scene.point("ann", 9000.0, 450.0)
  expect scene.markers_after(1s) == ""

  scene.point("bo", 800.0, -9000.0)
  scene.room("ann").hide_pointer()
  expect scene.markers_after(1s) == "Bo +1 at 800,0 [bo ann]"
}

test "a party joins a marker that's less than 24 pixels from its place" {
  (y, markers) = each(
    (490.0, "Ann +1 at 1600,450 [ann bo]; Cy at 1600,490 [cy]"),
    (498.0, "Ann at 1600,450 [ann]; Bo +1 at 1600,474 [bo cy]"),
  )
  var scene =
    with_zed([person("Cy", 2400.0, 530.0), person("Bo", 2400.0, y), person("Ann", 2400.0, 450.0)])
  expect scene.markers_after(0s) == markers
}

test "the presenter's party makes the first marker" {
  options = Options { obeys_summons: false }
  var scene = with_zed(
    [("Cy", 530.0), ("Bo", 490.0), ("Ann", 450.0)].map(
      ((name, y)) => person(name, 2400.0, y, options: options)
    ),
    person("Zed", 800.0, 450.0, options: options),
  )
  scene.room("bo").summon()
  expect scene.markers_after(1s) == "Bo +2 at 1600,470 [bo ann cy]"
}

test "a party joins the first marker that's near, and not the nearest" {
  var scene = with_zed([
    person("Ann", 2400.0, 450.0),
    person("Bo", 2400.0, 510.0),
    person("Cy", 2400.0, 494.0),
    person("Al", 800.0, 450.0),
  ])
  scene.room("al").follow("cy")
  expect scene.markers_after(1s) == "Ann +2 at 1600,450 [ann al cy]; Bo at 1600,480 [bo]"
}

test "around a corner, a crowd is measured in a straight line" {
  // Each is this many pixels from the corner, on a side of their own.
  (gap, count) = each((16.0, 1), (17.0, 2))
  var scene =
    with_zed([person("Ann", 2400.0, 1350.0 - 2.0 * gap), person("Bo", 2400.0 - 2.0 * gap, 1350.0)])
  expect scene.frame("zed").markers.size == count
}

test "a member whose pointer is drawn isn't listed, and their label has first pick" {
  wide = Window { width: 3200, height: 900 }
  var scene = with_zed([person("Ann", 2000.0, 450.0), person("Bo", 800.0, 450.0, wide)])
  scene.room("bo").follow("ann")
  scene.run_for(1s)
  scene.point("bo", 1590.0, 450.0)
  expect scene.markers_after(1s) == "Ann at 1600,450 [ann]"
  frame = scene.frame("zed")
  expect frame.pointers[0].label == Label { left: 1572, top: 466, width: 28, height: 20 }
  expect frame.markers[0].label == Label { left: 1552, top: 488, width: 36, height: 20 }

  scene.room("bo").hide_pointer()
  expect scene.markers_after(1s) == "Ann +1 at 1600,450 [ann bo]"
  expect scene.frame("zed").markers[0].label
    == Label { left: 1528, top: 466, width: 60, height: 20 }
}

test "a marker's label is beside it on each side, at the size that the app measures" {
  (x, y, left, top) = each(
    (9000.0, 450.0, 1538, 466),
    (-9000.0, 450.0, 12, 466),
    (800.0, -9000.0, 812, 16),
    (800.0, 9000.0, 812, 870),
  )
  var scene = with_zed([person("Ann", x, y), person("Bo", x, y)])
  frame = scene.room("zed")
    .frame(1s, text => LabelSize { width: if text == "Ann +1" { 50 } else { 1 }, height: 30 })
  expect frame.markers[0].label == Label { left, top, width: 50, height: 30 }
}

test "a marker's label doesn't flicker while it trembles beside a pointer's" {
  var scene = with_zed([person("Ann", 800.0, 450.0), person("Bo", -800.0, 450.0)])
  scene.point("ann", 0.0, 450.0)
  for y in [454.0, 446.0, 454.0, 446.0] {
    scene.room("bo").look_at(slide(-800.0, y))
    scene.run_for(1s)
    expect scene.frame("zed").markers[0].label?.top == 488
  }
}

test "where a marker's label was has no say in where its owner's pointer's goes" {
  var scene = with_zed([person("Ann", 800.0, 450.0), person("Bo", -800.0, 454.0)])
  scene.point("ann", 0.0, 450.0)
  scene.run_for(1s)
  expect scene.frame("zed").markers[0].label?.top == 488

  scene.point("bo", 0.0, 448.0)
  scene.run_for(1s)
  expect scene.frame("zed").pointers[1].label?.top == 444
}

test "a circle is one party, and someone who leaves or times out is in no marker" {
  var scene = with_zed([person("Ann", 2400.0, 450.0), person("Bo", 2400.0, 450.0)])
  scene.room("ann").follow("bo")
  scene.room("bo").follow("ann")
  expect scene.markers_after(20ms) == "Ann +1 at 1600,450 [ann bo]"
  expect scene.markers_after(1s) == "Ann +1 at 1600,450 [ann bo]"

  var ann = scene.rooms.remove(0)
  now = scene.now
  late = due(edit ann, now + 1s)
  scene.room("zed").receive(ann.leave(now), now)
  expect scene.markers_after(0s) == "Bo at 1600,450 [bo]"
  scene.room("zed").receive(late, now)
  expect scene.markers_after(0s) == "Bo at 1600,450 [bo]"

  var bo = scene.rooms.remove(0)
  scene.room("zed").receive(due(edit bo, now + 1s), now)
  expect scene.markers_after(29s) == "Bo at 1600,450 [bo]"
  expect scene.markers_after(2s) == ""
}

test "a marker points to the far corner of the canvas, from any window" {
  var scene = with_zed([person("Ann", 1e15, 1e15)], person("Zed", 0.0, 0.0, phone))
  expect scene.markers_after(0s) == "Ann at 400,600 [ann]"
  scene.room("zed").resize(Window { width: 800, height: 400 })
  expect scene.markers_after(0s) == "Ann at 600,400 [ann]"
  scene.room("zed").resize(Window { width: 30, height: 10 })
  expect scene.markers_after(0s) == "Ann at 20,10 [ann]"
    and scene.frame("zed").markers[0].label is none
}

test "a marker's label counts a wide character as two" {
  var scene = with_zed([person("欧阳娜娜", 5000.0, 450.0), person("Bo", 5000.0, 450.0)])
  scene.room("bo").follow("欧阳娜娜")
  scene.run_for(1s)
  marker = scene.frame("zed").markers[0]
  expect marker.text == "欧阳娜娜 +1" and marker.label?.width == 100 and marker.label?.height == 20
}
