// Facts about the arithmetic of views, with its rounding.

part of geometry

// Equal floats needn't be identical, since 0 equals -0.
pub proof fn equal_views_fit_alike(one: View, other: View, window: Window) {
  require one == other

  claim one.fitted_to(window) == other.fitted_to(window)

  prove identical(one.width, other.width) and identical(one.height, other.height)
}

// Along one axis, `offset` is from the view's center, and `side` is the window's.
proof fn lands_inside(offset: F64, span: Span, side: F64, zoom: F64) {
  require 1.0 <= side <= 4294967295.0, offset.abs() <= span / 2.0, 0.0 <= zoom <= side / span

  claim -0.001 <= offset * zoom + side / 2.0 <= side + 0.001

  prove zoom <= 1e25
  prove offset.abs() <= 4e15
  prove span * (side / span) <= side + 0.0001
  prove span * zoom <= side + 0.0002
  prove (offset * zoom).abs() <= side / 2.0 + 0.0003
}

pub proof fn surrounded_view_is_drawn(camera: Camera, view: View, point: Point) {
  require camera.view.surrounds(view), view.has(point)

  claim camera.locate(point) is not none

  prove camera.view.has(point)
}
