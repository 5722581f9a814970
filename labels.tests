const window = Window { width: 250, height: 200 }
const size = LabelSize { width: 60, height: 20 }

type Tip = u32 where it <= 200
type Side = u32 where it <= 90

fn place_at(edit layout: Layout, tip_x: u32, tip_y: u32) -> (Int, Int)? {
  layout.place(Request { tip_x, tip_y, size }).map(label => (label.left, label.top))
}

test "a label goes below and to the right, unless the window's edge is in the way" {
  var layout = Layout.new(window)
  expect place_at(edit layout, 10, 10) == (22, 26)
  expect place_at(edit layout, 245, 10) == (173, 26)
  expect place_at(edit layout, 10, 200) == (22, 180)
}

test "labels at one spot gather around it, until both columns are full" {
  var layout = Layout.new(window), places = List<(Int, Int)>()
  while place_at(edit layout, 100, 74) is some(place) { places.push(place) }
  expect places[..4] == [(112, 90), (112, 112), (112, 68), (28, 90)]
  expect places.size == 18
}

test "a label that's larger than the window is left out" {
  var layout = Layout.new(window)
  large = each(LabelSize { width: 251, height: 1 }, LabelSize { width: 1, height: u32.max_value() })
  expect layout.place(Request { tip_x: 0, tip_y: 0, size: large }) is none
}

test "a label may be as large as the window" {
  (width, height) = each((u32(250), u32(200)), (u32(200), u32(250)))
  var layout = Layout.new(Window { width, height })
  expect layout.place(Request { tip_x: 0, tip_y: 0, size: LabelSize { width, height } })
    == Label { left: 0, top: 0, width, height }
}

test "a label is placed if there's just room for it above or below another" {
  var layout = Layout.new(Window { width: 60, height: 64 })
  expect List.filled_by(3, _ => place_at(edit layout, 0, 6)?.1 else -1) == [22, 44, 0]
}

test "a label is placed if there's just room for it beside another" {
  var layout = Layout.new(Window { width: 184, height: 20 })
  expect [u32(50), 112, 72].map(x => place_at(edit layout, x, 0)?.0 else -1) == [62, 124, 0]
}

test "a label that was pushed aside goes back once its usual place is free" {
  var layout = Layout.new(window)
  request = Request { tip_x: 100, tip_y: 74, size, previous: Offset { x: -72, y: 16 } }
  label = layout.place(request) else panic("there's room")
  expect request.offset_of(label) == Offset { x: 12, y: 16 }
}

test "labels are in the window, and no pixel is under two" (wanted: [(Tip, Tip, Side, Side)]) {
  var layout = Layout.new(window), is_covered = List.filled(250 * 200, false)
  for (tip_x, tip_y, width, height) in wanted {
    label = layout.place(Request { tip_x, tip_y, size: LabelSize { width, height } }) else continue
    expect label.width == width and label.height == height
    expect 0 <= label.left <= 250 - width and 0 <= label.top <= 200 - height
    for y in label.top..label.top + height {
      for x in label.left..label.left + width {
        expect not replace(edit is_covered[y * 250 + x], true)
      }
    }
  }

  expect layout.placed.size >= min(wanted.size, 1)
}
