// Draws frames as SVG. An app would draw the same things on its own canvas.

import markup
import tagalong { Camera, Frame, Id, Label, Marker, Point, Pointer, Window }

// Each person's frame at one moment.
pub data Scene { caption: Text, frames: List<(Id, Frame)> }

const row_height = 340

const notes: List<(F64, F64, Text)> = [
  (90.0, 90.0, "Goals"),
  (240.0, 160.0, "Risks"),
  (410.0, 240.0, "Launch"),
  (600.0, 300.0, "Later"),
]

table color_of(id: Str) -> Str {
  "ann" => "#d6336c"
  "bo"  => "#1971c2"
  else  => "#2b8a3e"
}

pub fn draw(scenes: [Scene]) -> Html {
  var parts = List<Html>()
  for row, scene in scenes {
    top = row * row_height
    parts.push(
      "<text x='20' y='{top + 28}' font-size='16' font-weight='bold'>{scene.caption}</text>"
    )
    var left = 20
    for (id, frame) in scene.frames {
      parts.push(draw_window(id, frame, left, top + 40))
      left += frame.camera.window.width + 20
    }
  }

  """
    <svg xmlns="http://www.w3.org/2000/svg" width="990" height="{scenes.size * row_height}" font-family="sans-serif">
    <rect width="100%" height="100%" fill="#e9ecef"/>{parts}</svg>
    """
}

fn draw_window(id: Str, frame: Frame, left: Int, top: Int) -> Html {
  window = frame.camera.window
  status = if frame.leaders.is_empty() {
    "{id}"
  } else {
    "{id} follows {frame.leaders.join(" > ")}"
  }

  """
    <svg x="{left}" y="{top}" width="{window.width}" height="{window.height}">
    <rect width="100%" height="100%" fill="white"/>
    {draw_canvas(frame.camera)}{frame.pointers.map(draw_pointer)}
    <rect width="100%" height="100%" fill="none" stroke-width="5" stroke="{color_of(frame.leaders.last() else id)}"/>
    {frame.markers.map(marker => draw_marker(marker, window))}
    </svg><text x="{left}" y="{top + window.height + 18}" font-size="13">{status}</text>
    """
}

fn draw_canvas(camera: Camera) -> Html {
  var parts = List<Html>()
  for (x, y, title) in notes {
    parts.push("""
      <rect x="{x}" y="{y}" width="110" height="80" rx="4" fill="#ffe066"/>
      <text x="{x + 10.0}" y="{y + 26.0}" font-size="20">{title}</text>
      """)
  }

  origin = camera.to_window(Point { x: 0.0, y: 0.0 })
  "<g transform='translate({origin.x} {origin.y}) scale({camera.zoom()})'>{parts}</g>"
}

fn draw_pointer(pointer: Pointer) -> Html {
  """
    <g fill="{color_of(pointer.id)}" opacity="{pointer.opacity}">{draw_label(pointer.label, pointer.name)}
    <path d="M{pointer.at.x} {pointer.at.y} v17 l5 -4 h7 z" stroke="white"/></g>
    """
}

// An arrowhead with its tip on the edge, which points away from the window's center.
fn draw_marker(marker: Marker, window: Window) -> Html {
  angle = (marker.at.y - F64(window.height) / 2.0).atan2(marker.at.x - F64(window.width) / 2.0)
  """
    <g fill="{color_of(marker.ids[0])}">{draw_label(marker.label, marker.text)}
    <path d="M0 0 l-16 -8 v16 z" stroke="white" transform="translate({marker.at.x} {marker.at.y}) rotate({angle.to_degrees()})"/></g>
    """
}

fn draw_label(label: Label?, text: Str) -> Html {
  box = label else return ""
  """
    <rect x="{box.left}" y="{box.top}" width="{box.width}" height="{box.height}" rx="5"/>
    <text x="{box.left + 6}" y="{box.top + 14}" fill="white" font-family="monospace" font-size="13">{text}</text>
    """
}
