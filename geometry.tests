const laptop = Window { width: 1600, height: 900 }
const phone = Window { width: 400, height: 800 }
const slide = View { center: Point { x: 100.0, y: 50.0 }, width: 1600.0, height: 900.0 }

fn is_near(a: F64, b: F64) -> Bool { (a - b).abs() <= 1e-9 * max(1.0, b.abs()) }

expect Window.of(1600, 900) == laptop
expect Window.of(0, 900) is none and Window.of(1600, -1) is none

// Other tests compare views by their edges.
expect (slide.left(), slide.right(), slide.top(), slide.bottom()) == (-700.0, 900.0, -400.0, 500.0)

expect slide.toward(View { center: Point { x: 0.0, y: 10.0 }, width: 400.0, height: 100.0 }, 0.25)
  == View { center: Point { x: 75.0, y: 40.0 }, width: 1300.0, height: 700.0 }

test "only a point within a thousandth of a pixel of the window is moved onto its edge" {
  camera = Camera.showing(
    View { center: Point { x: 200.0, y: 400.0 }, width: 400.0, height: 800.0 },
    phone,
  )
  expect camera.locate(Point { x: -0.0009, y: 800.0009 }) == Pixel { x: 0.0, y: 800.0 }
  expect camera.locate(Point { x: 400.0009, y: -0.0009 }) == Pixel { x: 400.0, y: 0.0 }
  (x, y) = each((-0.0011, 0.0), (400.0011, 0.0), (0.0, -0.0011), (0.0, 800.0011))
  expect camera.locate(Point { x, y }) is none
}

test "a view that has the window's shape is shown as it is" {
  camera = Camera.showing(slide, laptop)
  expect camera.view == slide and camera.zoom() == 1.0
}

test "a tall window gets margins above and below a wide view" {
  camera = Camera.showing(slide, phone)
  expect camera.view == View { ..slide, height: 3200.0 }
  expect camera.zoom() == 0.25
  expect camera.to_window(Point { x: -700.0, y: -400.0 }) == Pixel { x: 0.0, y: 287.5 }
  expect camera.to_canvas(400.0, 512.5) == Point { x: 900.0, y: 500.0 }
}

test "a fitted view has all of the original, and is no larger than it has to be" (
  view: View,
  window: Window,
) {
  fitted = view.fitted_to(window)
  expect fitted.left() <= view.left() and fitted.right() >= view.right()
  expect fitted.top() <= view.top() and fitted.bottom() >= view.bottom()
  expect is_near(fitted.width / view.width, 1.0) or is_near(fitted.height / view.height, 1.0)
}

test "a fitted view has the window's shape" (width: WindowSide, height: WindowSide) {
  fitted = slide.fitted_to(Window { width, height })
  expect is_near(fitted.width / F64(width) * F64(height) / fitted.height, 1.0)
}

test "the largest view is still shown whole in the thinnest window" {
  everything = View { ..slide, width: longest_span, height: longest_span }
  camera = Camera.showing(everything, Window { width: 1, height: 4_000_000_000 })
  expect camera.window.has(camera.to_window(Point { x: canvas_edge, y: -canvas_edge }))
}

test "a view's corners are drawn in any window, and two of its edges are on the window's" (
  width: Span,
  height: Span,
  window: Window,
) {
  // Around 0, no digits of the corners are lost.
  view = View { center: Point { x: 0.0, y: 0.0 }, width: min(width, 1e5), height: min(height, 1e5) }
  camera = Camera.showing(view, window)
  first = camera.locate(Point { x: view.left(), y: view.top() }) else panic("it's in the view")
  last = camera.locate(Point { x: view.right(), y: view.bottom() }) else panic("it's in the view")
  expect is_near(last.x - first.x, F64(window.width))
    or is_near(last.y - first.y, F64(window.height))
}

test "the line to a point outside the window crosses each side and each corner" {
  size = Window { width: 400, height: 200 }
  center = Point { x: 10.0, y: 20.0 }
  camera = Camera.showing(View { center, width: 40.0, height: 20.0 }, size)
  (right, down, x, y) = each(
    (100.0, 25.0, 400.0, 150.0),
    (-100.0, 25.0, 0.0, 150.0),
    (-11.0, 11.0, 100.0, 200.0),
    (0.0, -11.0, 200.0, 0.0),
    (60.0, 30.0, 400.0, 200.0),
    (-60.0, -30.0, 0.0, 0.0),
  )
  expect camera.edge_toward(Point { x: 10.0 + right, y: 20.0 + down }) == Pixel { x, y }
}

test "the crossing is on the edge, at the point's own angle" (view: View, size: Window, to: Point) {
  camera = Camera.showing(view, size)
  if camera.locate(to) is not none { return }

  at = camera.edge_toward(to)
  (width, height) = (F64(size.width), F64(size.height))
  expect size.has(at) and (at.x == 0.0 or at.x == width or at.y == 0.0 or at.y == height)

  angle = (to.y - view.center.y).atan2(to.x - view.center.x)
  reach = (at.x - width / 2.0).hypot(at.y - height / 2.0)
  expect at.x.is_near(width / 2.0 + reach * angle.cos(), 0.001)
  expect at.y.is_near(height / 2.0 + reach * angle.sin(), 0.001)
}
