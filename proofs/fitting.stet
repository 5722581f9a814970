// Facts about the arithmetic of views, with its rounding.

part of geometry

// Equal floats needn't be identical, since 0 equals -0.
pub proof fn equal_views_fit_alike(one: View, other: View, window: Window) {
  require one == other

  claim one.fitted_to(window) == other.fitted_to(window)

  prove identical(one.width, other.width) and identical(one.height, other.height)
}
