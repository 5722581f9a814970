// Points and views on the canvas, and how a window shows them.

part proofs/fitting

import json { Json }
import ./glide { Blend }

// An F64 stops telling whole numbers apart soon after this, so the canvas ends here.
const canvas_edge = 1e15
const shortest_span = 1e-15

// A view this long reaches both edges of the canvas from anywhere, so none needs to be longer.
const longest_span = 4e15

// Rounding can put a point on the edge of a view a little outside the window. This is in pixels.
const rounding_slack = 0.001

pub type Coordinate = F64 where -canvas_edge <= it <= canvas_edge
pub type Span = F64 where shortest_span <= it <= longest_span
pub type Factor = F64 where it > 0.0
pub type WindowSide = u32 where it >= 1

// A place on the canvas, in the canvas's own units. As in a window, y grows downward.
pub data Point is Json { x: Coordinate, y: Coordinate }

// A place in a window, in pixels from its top left corner. It may be outside the window.
pub data Pixel { x: F64, y: F64 }

// A window's size in pixels.
pub data Window is Json { width: WindowSide, height: WindowSide }

// A rectangle of the canvas.
pub data View is Json { center: Point, width: Span, height: Span }

// Returns none for a window with no area, such as one that's minimized.
pub fn Window.of(width: Int, height: Int) -> Window? {
  Window { width: try WindowSide.of(width), height: try WindowSide.of(height) }
}

pub fn Window.has(self, pixel: Pixel) -> Bool {
  0.0 <= pixel.x <= F64(@width) and 0.0 <= pixel.y <= F64(@height)
}

pub spec fn Window.has_on_edge(self, pixel: Pixel) -> Bool {
  @has(pixel)
    and (pixel.x == 0.0 or pixel.x == F64(@width) or pixel.y == 0.0 or pixel.y == F64(@height))
}

pub fn View.left(self) -> F64 { @center.x - @width / 2.0 }
pub fn View.right(self) -> F64 { @center.x + @width / 2.0 }
pub fn View.top(self) -> F64 { @center.y - @height / 2.0 }
pub fn View.bottom(self) -> F64 { @center.y + @height / 2.0 }

// Says whether this view is the other one, with or without margins around it.
pub spec fn View.surrounds(self, other: View) -> Bool {
  @center == other.center and @width >= other.width and @height >= other.height
}

// Says that the point is in this view or on its edge.
pub spec fn View.has(self, point: Point) -> Bool {
  (point.x - @center.x).abs() <= @width / 2.0 and (point.y - @center.y).abs() <= @height / 2.0
}

// Widens or heightens the view, about its center, until it has the window's shape.
pub fn View.fitted_to(self, window: Window) -> View {
  claim never panics
  claim result.surrounds(self)

  across = F64(window.width)
  down = F64(window.height)
  View {
    center: @center,
    width: max(@width, nearest_span(@height * across / down)),
    height: max(@height, nearest_span(@width * down / across)),
  }
}

pub Point is Blend {
  fn toward(self, other: Point, share: F64) -> Point {
    nearest_point(between(@x, other.x, share), between(@y, other.y, share))
  }
}

// Sizes blend linearly, as centers do, so the point that a zoom is aimed at stays still on the way.
pub View is Blend {
  fn toward(self, other: View, share: F64) -> View {
    View {
      center: @center.toward(other.center, share),
      width: nearest_span(between(@width, other.width, share)),
      height: nearest_span(between(@height, other.height, share)),
    }
  }
}

fn between(from: F64, to: F64, share: F64) -> F64 { from + (to - from) * share }

// A view as one window shows it.
pub data Camera { view: View, window: Window }

// Says that the window shows no more than the view, to within a thousandth of a pixel.
pub spec fn Camera.is_filled(self) -> Bool {
  fills(@view.width, @zoom(), @window.width) and fills(@view.height, @zoom(), @window.height)
}

// The longest span needn't fill its side, since there's no canvas beyond it.
pub spec fn fills(span: Span, zoom: F64, side: WindowSide) -> Bool {
  span >= 4e15 or span * zoom >= F64(side) - 0.001
}

pub fn Camera.showing(view: View, window: Window) -> Camera {
  claim result.is_filled()

  proof fitted_side_is_filled(view.width, view.height, F64(window.width), F64(window.height))
  proof fitted_side_is_filled(view.height, view.width, F64(window.height), F64(window.width))
  Camera { view: view.fitted_to(window), window }
}

// The number of pixels for each unit of the canvas.
pub fn Camera.zoom(self) -> F64 {
  min(F64(@window.width) / @view.width, F64(@window.height) / @view.height)
}

pub fn Camera.to_window(self, point: Point) -> Pixel {
  // All of the view is in the window, to within a thousandth of a pixel.
  claim if @view.has(point) {
    -0.001 <= result.x <= F64(@window.width) + 0.001
      and -0.001 <= result.y <= F64(@window.height) + 0.001
  }

  // A point only lands in the window if, at this zoom, it's within half a window of the center.
  claim if @window.has(result) {
    ((point.x - @view.center.x) * @zoom()).abs() <= F64(@window.width) / 2.0 + 0.001
      and ((point.y - @view.center.y) * @zoom()).abs() <= F64(@window.height) / 2.0 + 0.001
  }

  proof if @view.has(point) {
    lands_inside(point.x - @view.center.x, @view.width, F64(@window.width), @zoom())
    lands_inside(point.y - @view.center.y, @view.height, F64(@window.height), @zoom())
  }

  Pixel {
    x: (point.x - @view.center.x) * @zoom() + F64(@window.width) / 2.0,
    y: (point.y - @view.center.y) * @zoom() + F64(@window.height) / 2.0,
  }
}

// Returns the pixel to draw a point at, or none if it's outside the window.
internal fn Camera.locate(self, point: Point) -> Pixel? {
  claim if @view.has(point) { result is not none }
  claim if result is some(pixel) {
    0.0 <= pixel.x <= F64(@window.width) and 0.0 <= pixel.y <= F64(@window.height)
  }

  exact = @to_window(point)
  pixel = Pixel {
    x: nudge_inside(exact.x, @window.width),
    y: nudge_inside(exact.y, @window.height),
  }

  if @window.has(pixel) { pixel } else { none }
}

fn nudge_inside(position: F64, side: WindowSide) -> F64 {
  if -rounding_slack <= position <= F64(side) + rounding_slack {
    position.clamp(0.0, F64(side))
  } else {
    position
  }
}

// Says that the pixel is on the point's side of the window's center, and within a thousandth of a
// pixel of the line through both.
pub spec fn Camera.is_toward(self, point: Point, pixel: Pixel) -> Bool {
  right = point.x - @view.center.x
  down = point.y - @view.center.y
  x = pixel.x - F64(@window.width) / 2.0
  y = pixel.y - F64(@window.height) / 2.0
  x * right + y * down > 0.0
    and (x * down - y * right).abs() <= 0.001 * max(right.abs(), down.abs())
}

// Returns where the line from the window's center to a point outside the view crosses its edge.
internal fn Camera.edge_toward(self, point: Point) -> Pixel {
  proved require not @view.has(point)

  claim @window.has_on_edge(result) and @is_toward(point, result)

  right = point.x - @view.center.x
  down = point.y - @view.center.y
  width = F64(@window.width)
  height = F64(@window.height)
  if right.abs() * height >= down.abs() * width {
    proof crossing_is_on_the_line(down, right, height, width)
    Pixel { x: if right > 0.0 { width } else { 0.0 }, y: crossing(down, right, height, width) }
  } else {
    proof crossing_is_on_the_line(right, down, width, height)
    Pixel { x: crossing(right, down, width, height), y: if down > 0.0 { height } else { 0.0 } }
  }
}

// How far along a side of the window a line from the center crosses it. The line goes `along` the
// side for each `across`. Dividing last keeps round numbers exact, and the clamp is for rounding at
// a corner.
fn crossing(along: F64, across: F64, side: F64, other_side: F64) -> F64 {
  (side / 2.0 + along * (other_side / 2.0) / across.abs()).clamp(0.0, side)
}

// A pixel that's past the canvas's edge gives the nearest point on that edge.
pub fn Camera.to_canvas(self, x: Coordinate, y: Coordinate) -> Point {
  nearest_point(
    @view.center.x + (x - F64(@window.width) / 2.0) / @zoom(),
    @view.center.y + (y - F64(@window.height) / 2.0) / @zoom(),
  )
}

// Moves the view right and down by this many pixels. Its center stops at the canvas's edge.
pub fn Camera.panned(self, right: Coordinate, down: Coordinate) -> Camera {
  center = nearest_point(@view.center.x + right / @zoom(), @view.center.y + down / @zoom())
  Camera { view: View { ..@view, center }, window: @window }
}

// Magnifies the view, keeping what's at this pixel in place. It stops at the limits of a Span.
pub fn Camera.zoomed(self, factor: Factor, x: Coordinate, y: Coordinate) -> Camera {
  aim = @to_canvas(x, y)
  scale = (1.0 / factor).clamp(
    shortest_span / min(@view.width, @view.height),
    longest_span / max(@view.width, @view.height),
  )
  view = View {
    center: nearest_point(
      between(aim.x, @view.center.x, scale),
      between(aim.y, @view.center.y, scale),
    ),
    width: nearest_span(@view.width * scale),
    height: nearest_span(@view.height * scale),
  }

  Camera.showing(view, @window)
}

// Keeps the center and the zoom, so a larger window shows more.
pub fn Camera.resized(self, window: Window) -> Camera {
  view = View {
    center: @view.center,
    width: nearest_span(F64(window.width) / @zoom()),
    height: nearest_span(F64(window.height) / @zoom()),
  }

  Camera.showing(view, window)
}

fn nearest_point(x: F64, y: F64) -> Point {
  Point { x: x.clamp(-canvas_edge, canvas_edge), y: y.clamp(-canvas_edge, canvas_edge) }
}

fn nearest_span(length: F64) -> Span { length.clamp(shortest_span, longest_span) }
