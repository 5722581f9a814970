// Facts about the arithmetic of views, with its rounding.

part of geometry

// Equal floats needn't be identical, since 0 equals -0.
pub proof fn equal_views_fit_alike(one: View, other: View, window: Window) {
  require one == other

  claim one.fitted_to(window) == other.fitted_to(window)
}

// Along one axis, `offset` is from the view's center, and `side` is the window's.
proof fn lands_inside(offset: F64, span: Span, side: F64, zoom: F64) {
  require 1.0 <= side <= 4294967295.0, offset.abs() <= span / 2.0, 0.0 <= zoom <= side / span

  claim -0.001 <= offset * zoom + side / 2.0 <= side + 0.001

  prove zoom <= 1e25
  prove offset.abs() <= 4e15
  prove span * (side / span) <= side + 0.0001
  prove span * zoom <= side + 0.0002
  prove (offset * zoom).abs() <= side / 2.0 + 0.0003
}

pub proof fn surrounded_view_is_drawn(camera: Camera, view: View, point: Point) {
  require camera.view.surrounds(view), view.has(point)

  claim camera.locate(point) is not none

  prove camera.view.has(point)
}

// `span` and `side` are along one axis, and the others are across it.
proof fn fitted_side_is_filled(span: Span, other_span: Span, side: F64, other_side: F64) {
  require 1.0 <= side <= 4294967295.0, 1.0 <= other_side <= 4294967295.0

  spec fitted = max(span, nearest_span(other_span * side / other_side))
  spec other_fitted = max(other_span, nearest_span(span * other_side / side))
  claim fitted * (side / fitted) >= side - 0.001
  claim fitted >= 4e15 or fitted * (other_side / other_fitted) >= side - 0.001

  if fitted < 4e15 {
    prove fitted >= other_span * side / other_side
    prove other_fitted == other_span or other_fitted <= span * other_side / side
    if other_fitted == other_span {
      prove (other_span * side / other_side) * (other_side / other_span) >= side - 0.0005
      prove fitted * (other_side / other_span) >= side - 0.001
    } else {
      prove span * (other_side / other_fitted) >= side - 0.0005
    }
  }
}

// A line leaves the window through the side that's `across` from the center, at `offset` from that
// side's middle.
proof fn crossing_is_on_the_line(along: F64, across: F64, side: F64, other_side: F64) {
  require 1.0 <= side <= 4294967295.0, 1.0 <= other_side <= 4294967295.0
  require along.abs() <= 2e15, across.abs() <= 2e15, max(along.abs(), across.abs()) >= 1e-16
  require along.abs() * other_side <= across.abs() * side

  spec offset = crossing(along, across, side, other_side) - side / 2.0
  spec reach = if across > 0.0 { other_side - other_side / 2.0 } else { 0.0 - other_side / 2.0 }
  claim 0.0 <= crossing(along, across, side, other_side) <= side
  claim reach * across > 0.0 and offset * along >= 0.0
  claim (reach * along - offset * across).abs() <= 0.001 * max(across.abs(), along.abs())
  claim (offset * across - reach * along).abs() <= 0.001 * max(along.abs(), across.abs())

  prove across.abs() >= 1e-27
  exact = along * (other_side / 2.0) / across.abs()
  prove exact.abs() <= side / 2.0 + 0.00001
  prove (offset - exact).abs() <= 0.0001
  prove if along >= 0.0 { exact >= 0.0 } else { exact <= 0.0 }
  prove if along >= 0.0 { offset >= 0.0 } else { offset <= 0.0 }
  prove (exact * across.abs() - along * (other_side / 2.0)).abs() <= 0.0001 * across.abs()
  prove (offset * across.abs() - along * (other_side / 2.0)).abs() <= 0.0005 * across.abs()
}
