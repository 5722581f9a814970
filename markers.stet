// Works out the markers on the window's edge, which point to the people who are outside it.
//
// A party is the head of a chain and all who follow them. It's wherever its head's spot is.

import ./chains { Links }
import ./geometry { Camera, Pixel, Point }
import ./options { Options }
import ./pointers { Pointer }
import ./roster { Roster }
import ./updates { Id }

// Points to a party that's outside the window. Its owner is the party's head.
pub data Marker {
  at: Pixel,      // On the window's edge.
  spot: Point,    // Where the owner is on the canvas.
  ids: List<Id>,  // The owner's, and then the rest in order. Nobody's pointer is drawn as well.
  text: Text,     // The owner's name, and how many others there are, as in "Ann +3".
}

data Head { id: Id, spot: Point }

// `pointers` are those that are drawn.
pub fn edge_markers(
  own_id: Id,
  links: Links,
  pointers: [Pointer],
  roster: Roster,
  camera: Camera,
  now: Duration,
  options: Options,
) -> List<Marker> {
  proved require chains.every_chain_ends(links)

  heads = chains.heads_of(links)
  var outside = List<Head>()
  for id, peer in roster.present {
    if links.has(id) or id == heads.get(own_id) { continue }
    spot = peer.spot(now, options)
    if camera.locate(spot) is none { outside.push(Head { id, spot }) }
  }

  outside.sort_with((a, b) => a.id < b.id)
  var markers = List<Marker>(), marker_of = Map<Id, Size>()
  for head in outside {
    marker_of[head.id] = markers.size
    markers.push(Marker {
      at: camera.edge_toward(head.spot),
      spot: head.spot,
      ids: [head.id],
      text: roster.present[head.id].state.name,
    })
  }

  drawn = Set.of(pointers.map(pointer => pointer.id))
  for id in roster.present.keys().sorted() {
    edit ids = markers[marker_of.get(heads.get(id) else id) else continue].ids
    if id != ids[0] and not drawn.has(id) { ids.push(id) }
  }

  for edit marker in markers {
    if marker.ids.size > 1 { marker.text += " +{marker.ids.size - 1}" }
  }

  markers
}
