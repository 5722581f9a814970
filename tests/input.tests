import tagalong { Coordinate, Factor, Pixel, Point, View, Window }
import ./helpers { join, laptop, phone, slide }

type Input =
  | pan(Coordinate, Coordinate)
  | zoom(Factor, Coordinate, Coordinate)
  | look_at(View)
  | resize(Window)

test "a pan is measured in pixels" {
  var ann = join("ann", phone)
  ann.pan(10.0, -20.0)
  expect ann.camera.zoom() == 0.25 and ann.camera.view.center == Point { x: 840.0, y: 370.0 }
}

test "a zoom keeps what's under the pointer in place" {
  var ann = join("ann")
  ann.zoom(4.0, 200.0, 100.0)
  expect ann.camera.zoom() == 4.0
  expect ann.camera.to_window(Point { x: 200.0, y: 100.0 }) == Pixel { x: 200.0, y: 100.0 }
}

test "a resize keeps the center and the zoom" {
  var ann = join("ann")
  ann.resize(phone)
  expect ann.camera.view == View { ..slide(800.0, 450.0), width: 400.0, height: 800.0 }
}

test "a zoom or a resize treats a tall window as it does a wide one" {
  (window, turned) = each((laptop, phone), (phone, laptop))
  var ann = join("ann", window)
  zoom = ann.camera.zoom()
  ann.zoom(2.0, 0.0, 0.0)
  expect ann.camera.zoom() == 2.0 * zoom
  ann.resize(turned)
  expect ann.camera.zoom() == 2.0 * zoom
}

test "a zoom stops when either side of the view reaches its limit" {
  var ann = join("ann", each(laptop, phone))
  ann.zoom(1e-300, 0.0, 0.0)
  widest = ann.camera.view
  expect (max(widest.width, widest.height) / 4e15 - 1.0).abs() < 1e-9
  expect min(widest.width, widest.height) < 3e15

  ann.zoom(1e300, 0.0, 0.0)
  closest = ann.camera.view
  expect (min(closest.width, closest.height) / 1e-15 - 1.0).abs() < 1e-9
}

test "zooming to a limit and back keeps the view's shape" {
  var ann = join("ann")
  ann.zoom(each(1e-300, 1e300, F64.infinity()), 800.0, 450.0)
  ann.zoom(1.0 / ann.camera.zoom(), 800.0, 450.0)
  expect (ann.camera.view.width - 1600.0).abs() < 1e-9
  expect (ann.camera.view.height - 900.0).abs() < 1e-9
}

test "no input leaves the camera unusable" (inputs: List<Input>) {
  var ann = join("ann")
  for input in inputs {
    match input {
      :pan(right, down) => ann.pan(right, down)
      :zoom(factor, x, y) => ann.zoom(factor, x, y)
      :look_at(view) => ann.look_at(view)
      :resize(window) => ann.resize(window)
    }

    expect ann.camera.zoom().is_finite() and ann.camera.zoom() > 0.0
  }
}

test "a moving view is sent once for each interval, and once more where it stops" {
  var ann = join("ann"), sent = List<Int>()
  for ms in 0..1000 by 10 {
    if ms <= 250 { ann.pan(1.0, 0.0) }
    if ann.next_update(ms * 1ms) is not none { sent.push(ms) }
  }

  expect sent == [0, 100, 200, 300]
}
