// Places name labels beside pointers and markers, so that none covers another.

import ./geometry { Pixel, Window }
import ./updates { Id }

// The usual place for a label is just below and to the right of an ordinary arrow.
const beside_arrow = 12
const below_arrow = 16

// The least space between two labels, in pixels.
pub const label_gap = 2

pub data LabelSize { width: u32, height: u32 }

// In whole pixels, which keeps text sharp.
pub data Label { left: Int, top: Int, width: u32, height: u32 }

// Where a label is, from the tip of its pointer or marker.
pub data Offset { x: Int, y: Int }

// Something to be labeled: whose it is, what its label says, and the pixel that it's at.
pub data Tag { owner: Str, text: Str, tip: Pixel }

data Request { tip_x: u32, tip_y: u32, size: LabelSize, previous: Offset? = none }

pub spec fn Label.is_inside(self, window: Window) -> Bool {
  @left >= 0 and @top >= 0 and @left + @width <= window.width and @top + @height <= window.height
}

pub spec fn Label.is_apart_from(self, other: Label) -> Bool {
  @left + @width + label_gap <= other.left
    or other.left + other.width + label_gap <= @left
    or @top + @height + label_gap <= other.top
    or other.top + other.height + label_gap <= @top
}

// Says that no label covers another, or is cut off by the window.
pub spec fn are_clear(labels: [Label], window: Window) -> Bool {
  every i in 0..labels.size {
    labels[i].is_inside(window) and every j in 0..i { labels[i].is_apart_from(labels[j]) }
  }
}

pub type Layout { pub readonly window: Window, pub readonly placed: List<Label> = [] }
  claim are_clear(@placed, @window)

pub fn Layout.new(window: Window) -> Layout { Layout { window } }

// Returns a label for each tag, or none where there's no room. `offsets` has where each owner's was
// in the last frame, and is replaced with where they are now.
pub fn Layout.place_all(
  edit self,
  tags: [Tag],
  edit offsets: Map<Id, Offset>,
  measure: fn(Str) -> LabelSize,
) -> List<Label?> {
  claim result.size == tags.size and @window == old @window
  claim @placed == old @placed + result.filter_map(label => label)

  previous = replace(edit offsets, Map())
  var found = List<Label?>()
  found.reserve(tags.size)
  for tag in tags {
    request = Request.beside(tag.tip, @window, measure(tag.text), previous.get(tag.owner))
    label = @place(request)
    if label is some(placed) { offsets[tag.owner] = request.offset_of(placed) }
    found.push(label)
  }

  found
}

// Puts a label in the best free place in the column to the right or the left of its pointer.
// Returns none if both are full, or the label is larger than the window.
fn Layout.place(edit self, request: Request) -> Label? {
  claim @window == old @window
  claim if result is some(label) {
    label.width == request.size.width and label.height == request.size.height
  }

  claim @placed == if result is some(label) { old @placed + [label] } else { old @placed }

  LabelSize { width, height } = request.size
  if width > @window.width or height > @window.height { return none }

  usual_top = Int(request.tip_y) + below_arrow
  top = min(usual_top, @window.height - height)
  right_side = Int(request.tip_x) + beside_arrow
  left_side = Int(request.tip_x) - beside_arrow - width

  var best: Label? = none, best_cost = Int.max_value()
  for (side, side_cost) in [(right_side, 0), (left_side, 2 * Int(height))] {
    start = Label { left: side.clamp(0, @window.width - width), top, width, height }
    column = @placed.filter(other => start.shares_columns_with(other))
    for direction in Direction.all {
      label = slide_clear(start, direction, column, @window) else continue
      cost = side_cost
        + (label.left - side).abs()
        + (label.top - usual_top).abs()
        + request.cost_of_jump(label)
      if cost < best_cost {
        best = label
        best_cost = cost
      }
    }
  }

  @placed.push(try best)
  best
}

// Asks for a label beside a pixel that's in the window.
fn Request.beside(tip: Pixel, window: Window, size: LabelSize, previous: Offset?) -> Request {
  Request {
    tip_x: u32(tip.x.round().to_int_clamped(0, window.width)),
    tip_y: u32(tip.y.round().to_int_clamped(0, window.height)),
    size,
    previous,
  }
}

fn Request.offset_of(self, label: Label) -> Offset {
  Offset { x: label.left - @tip_x, y: label.top - @tip_y }
}

// Without this, a label would flicker between two places that are about as good.
fn Request.cost_of_jump(self, label: Label) -> Int {
  previous = @previous else return 0
  offset = @offset_of(label)
  min((offset.x - previous.x).abs() + (offset.y - previous.y).abs(), Int(label.height))
}

type Direction = down | up

// Moves a label along its column until it's clear of the others. Returns none at the window's edge.
fn slide_clear(start: Label, direction: Direction, column: [Label], window: Window) -> Label? {
  var label = start
  while column.first_where(other => label.shares_rows_with(other)) is some(other) {
    decreases if direction is :down { window.height - label.top } else { label.top }

    label.top = match direction {
      :down => other.top + other.height + label_gap
      :up => other.top - label.height - label_gap
    }

    if label.top < 0 or label.top + label.height > window.height { return none }
  }

  label
}

fn Label.shares_columns_with(self, other: Label) -> Bool {
  @left < other.left + other.width + label_gap and other.left < @left + @width + label_gap
}

fn Label.shares_rows_with(self, other: Label) -> Bool {
  @top < other.top + other.height + label_gap and other.top < @top + @height + label_gap
}
