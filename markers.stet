// Works out the markers on the window's edge, which point to the people who are outside it.
//
// A party is the head of a chain and all who follow them. It's wherever its head's spot is.

import ./chains { Links }
import ./geometry { Camera, Pixel, Point }
import ./labels { Label, LabelSize, Layout, Offset, Request }
import ./options { Options }
import ./pointers { Pointer }
import ./roster { Roster }
import ./updates { Id }

// A party whose place is closer than this to a marker joins it. This is in pixels.
const marker_spacing = 24.0

// Points to one or more parties that are outside the window. Its owner is the head of the first.
pub data Marker {
  at: Pixel,  // On the window's edge.
  spot: Point,  // Where the owner is on the canvas.
  ids: List<Id>,  // The owner's, and then the rest in order. Nobody's pointer is drawn as well.
  text: Text,  // The owner's name, and how many others there are, as in "Ann +3".
  label: Label? = none,  // It's none if there's no room beside the marker.
}

data Head { id: Id, name: Text, spot: Point }

// Returns the markers in the order that they're made, without labels. `own_head` is the head of our
// own party, and `pointers` are those that are drawn.
pub fn edge_markers(
  own_head: Id,
  presenter: Id?,
  links: Links,
  pointers: [Pointer],
  roster: Roster,
  camera: Camera,
  now: Duration,
  options: Options,
) -> List<Marker> {
  proved require chains.every_chain_ends(links)

  var outside = List<Head>()
  for id, peer in roster.present {
    if links.has(id) or id == own_head { continue }
    spot = peer.spot(now, options)
    if camera.locate(spot) is none { outside.push(Head { id, name: peer.state.name, spot }) }
  }

  if outside.is_empty() { return [] }

  // A presenter follows nobody, and so is the head of their party.
  outside.sort_by(head => (head.id != presenter, head.id[..]))
  var (markers, marker_of) = gather(outside, camera)

  heads = chains.heads_of(links)
  drawn = Set.of(pointers.map(pointer => pointer.id))
  for id in roster.present.keys().sorted() {
    index = marker_of.get(heads.get(id) else id) else continue
    if id != markers[index].ids[0] and not drawn.has(id) { markers[index].ids.push(id) }
  }

  for edit marker in markers {
    if marker.ids.size > 1 { marker.text += " +{marker.ids.size - 1}" }
  }

  markers
}

// Has each head join the first marker that's near their place, or else make their own. Returns the
// markers, which only list their owners so far, and the index of each head's.
fn gather(heads: [Head], camera: Camera) -> (List<Marker>, Map<Id, Size>) {
  var markers = List<Marker>(), marker_of = Map<Id, Size>()
  for head in heads {
    at = camera.edge_toward(head.spot)
    if markers.find_where(marker => are_crowded(marker.at, at)) is some(index) {
      marker_of[head.id] = index
    } else {
      marker_of[head.id] = markers.size
      markers.push(Marker { at, spot: head.spot, ids: [head.id], text: head.name })
    }
  }

  (markers, marker_of)
}

fn are_crowded(one: Pixel, other: Pixel) -> Bool {
  across = one.x - other.x
  down = one.y - other.y
  across * across + down * down < marker_spacing * marker_spacing
}

// `offsets` has where each owner's label was in the last frame, and is replaced with where they are
// now.
pub fn add_labels(
  edit markers: [Marker],
  edit offsets: Map<Id, Offset>,
  edit layout: Layout,
  measure: fn(Str) -> LabelSize,
) {
  previous = replace(edit offsets, Map())
  for edit marker in markers {
    owner = marker.ids[0]
    request = Request.beside(marker.at, layout.window, measure(marker.text), previous.get(owner))
    marker.label = layout.place(request)
    if marker.label is some(label) { offsets[owner] = request.offset_of(label) }
  }
}
