// Works out which pointers to draw.

import ./geometry { Camera, Pixel }
import ./labels { Label, Tag }
import ./options { Options }
import ./roster { Roster }
import ./updates { Id }

// Someone else's pointer.
pub data Pointer {
  id: Id,
  name: Text,
  at: Pixel,
  opacity: F64,          // It's above 0 and at most 1, and is meant for the label too.
  label: Label? = none,  // It's none if there's no room beside the pointer.
}

internal fn Pointer.tag(self) -> Tag { Tag { owner: @id, text: @name, tip: @at } }

// Lists the pointers that are in the window and haven't faded, in order of id, without labels.
pub fn visible_pointers(
  roster: Roster,
  camera: Camera,
  now: Duration,
  options: Options,
) -> List<Pointer> {
  claim every pointer in result { is_in_place(pointer, roster, camera, now) }
  claim has_all_in_view(result, roster, camera, now, options)
  claim are_at_their_spots(result, roster, camera, now, options)

  var pointers = List<Pointer>()
  for id, peer in roster.present {
    trail = peer.trail else continue
    at = camera.locate(trail.at(now)) else continue
    opacity = trail.opacity(now, options)
    if opacity > 0.0 {
      pointers.push(Pointer { id, name: peer.state.name, at, opacity })
    }
  }

  pointers.sort_with((a, b) => a.id < b.id)
  pointers
}

// Says that the pointer isn't hidden, and that if it's at rest, it's drawn where it was
// left.
pub spec fn is_in_place(pointer: Pointer, roster: Roster, camera: Camera, now: Duration) -> Bool {
  trail = roster.present.get(pointer.id)?.trail else return false
  if trail.is_at_rest(now) {
    identical(camera.locate(trail.pointing.at), some(pointer.at))
  }
}

// Says that each pointer is drawn at its owner's spot, which is then in the window.
pub spec fn are_at_their_spots(
  pointers: [Pointer],
  roster: Roster,
  camera: Camera,
  now: Duration,
  options: Options,
) -> Bool {
  every pointer in pointers {
    roster.present.get(pointer.id) is some(peer)
      and identical(camera.locate(peer.spot(now, options)), some(pointer.at))
  }
}

// Says that no pointer that's at rest in the camera's view is left out, unless it has faded.
pub spec fn has_all_in_view(
  pointers: [Pointer],
  roster: Roster,
  camera: Camera,
  now: Duration,
  options: Options,
) -> Bool {
  every id, peer in roster.present {
    if peer.trail is some(trail)
        and trail.is_at_rest(now)
        and camera.view.has(trail.pointing.at)
        and trail.opacity(now, options) > 0.0 {
      any pointer in pointers { pointer.id == id }
    }
  }
}
