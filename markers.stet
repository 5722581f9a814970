// Works out the markers on the window's edge, which point to the people who are outside it.
//
// A party is the head of a chain and all who follow them. It's wherever its head's spot is.

import ./following { Follows }
import ./geometry { Camera, Pixel, Point }
import ./labels { Label, Tag }
import ./options { Options }
import ./pointers { Pointer, are_at_their_spots }
import ./roster { Roster }
import ./updates { Id }

// A party whose place is closer than this to a marker joins it. This is in pixels.
const marker_spacing = 24.0

// Points to one or more parties that are outside the window. Its owner is the head of the first.
pub data Marker {
  at: Pixel,  // On the window's edge.
  spot: Point,  // Where the owner is on the canvas.
  ids: List<Id>,  // The owner's, and then the rest in order. Nobody's pointer is drawn as well.
  text: Text,  // The owner's name, and how many others there are, as in "Ann +3".
  label: Label? = none,  // It's none if there's no room beside the marker.
}

internal fn Marker.tag(self) -> Tag { Tag { owner: @ids[0], text: @text, tip: @at } }

data Head { id: Id, name: Text, spot: Point }

pub spec fn is_listed(markers: [Marker], id: Id) -> Bool {
  any marker in markers { marker.ids.has(id) }
}

pub spec fn list_nobody_twice(markers: [Marker]) -> Bool {
  every i, marker in markers {
    marker.ids.all_distinct(id => id) and every j in 0..i {
      every id in marker.ids { not markers[j].ids.has(id) }
    }
  }
}

// Says that each marker lists the head of everyone that it lists.
pub spec fn keep_parties_together(markers: [Marker], follows: Follows) -> Bool {
  every marker in markers {
    every id in marker.ids { marker.ids.has(following.head_of(follows, id)) }
  }
}

pub spec fn is_drawn(pointers: [Pointer], id: Id) -> Bool {
  any pointer in pointers { pointer.id == id }
}

// Says that this person is here, and that their spot is outside the window.
pub spec fn is_outside(
  id: Id,
  roster: Roster,
  camera: Camera,
  now: Duration,
  options: Options,
) -> Bool {
  roster.present.get(id) is some(peer) and camera.locate(peer.spot(now, options)) is none
}

// Says that the marker has its owner's spot, and is on the window's edge in that direction.
pub spec fn points_to_owner(
  marker: Marker,
  roster: Roster,
  camera: Camera,
  now: Duration,
  options: Options,
) -> Bool {
  owner = marker.ids.first() else return false
  peer = roster.present.get(owner) else return false
  peer.is_at(marker.spot, now, options)
    and camera.window.has_on_edge(marker.at)
    and camera.is_toward(marker.spot, marker.at)
}

// Returns the markers in the order that they're made, without labels. `own_head` is the head of our
// own party, and `pointers` are those that are drawn.
pub fn edge_markers(
  own_head: Id,
  presenter: Id?,
  follows: Follows,
  pointers: [Pointer],
  roster: Roster,
  camera: Camera,
  now: Duration,
  options: Options,
) -> List<Marker> {
  proved require following.every_chain_ends(follows) and roster.is_on_time(now, options)
  proved require are_at_their_spots(pointers, roster, camera, now, options)

  claim list_nobody_twice(result) and keep_parties_together(result, follows)
  claim every id: Id {
    is_listed(result, id)
      == (roster.present.has(id)
        and not is_drawn(pointers, id)
        and following.head_of(follows, id) != own_head
        and is_outside(following.head_of(follows, id), roster, camera, now, options))
  }

  claim every marker in result {
    points_to_owner(marker, roster, camera, now, options) and not follows.has(marker.ids[0])
  }

  proof following.heads_are_shared(follows)
  outside = heads_outside(own_head, presenter, follows, roster, camera, now, options)
  if outside.is_empty() { return [] }

  var (markers, marker_of) = gather(outside, camera)
  add_members(edit markers, marker_of, follows, pointers, roster)
  prove every id: Id {
    marker_of.has(id)
      == (id != own_head and not follows.has(id) and is_outside(id, roster, camera, now, options))
  }

  prove every id: Id {
    if marker_of.get(following.head_of(follows, id)) is some(index)
        and roster.present.has(id)
        and not is_drawn(pointers, id) {
      markers[index].ids.has(id) and is_listed(markers, id)
    }
  }

  markers
}

// Lists the heads of the parties that get a marker: the presenter, and then the rest by id.
fn heads_outside(
  own_head: Id,
  presenter: Id?,
  follows: Follows,
  roster: Roster,
  camera: Camera,
  now: Duration,
  options: Options,
) -> List<Head> {
  proved require roster.is_on_time(now, options)

  claim result.all_distinct(head => head.id)
  claim every id: Id {
    (any head in result { head.id == id })
      == (id != own_head and not follows.has(id) and is_outside(id, roster, camera, now, options))
  }

  claim every head in result {
    roster.present.get(head.id) is some(peer)
      and peer.is_at(head.spot, now, options)
      and not camera.view.has(head.spot)
  }

  var outside = List<Head>()
  for id, peer in roster.present {
    invariant outside.all_distinct(head => head.id)
    invariant every head in outside { not _rest.has(head.id) }
    invariant every head in outside {
      roster.present.get(head.id) is some(theirs)
        and theirs.is_at(head.spot, now, options)
        and not camera.view.has(head.spot)
    }

    invariant every head in outside { is_outside(head.id, roster, camera, now, options) }
    invariant every other, _ in roster.present {
      if not _rest.has(other)
          and other != own_head
          and not follows.has(other)
          and is_outside(other, roster, camera, now, options) {
        any head in outside { head.id == other }
      }
    }

    if follows.has(id) or id == own_head { continue }
    spot = peer.spot(now, options)
    if camera.locate(spot) is none { outside.push(Head { id, name: peer.state.name, spot }) }
  }

  // A presenter follows nobody, and so is the head of their party.
  outside.sort_by(head => (head.id != presenter, head.id[..]))
  outside
}

// Says that `marker_of` only has indexes of these markers, and gives each owner their own.
spec fn is_index_of(marker_of: Map<Id, Size>, markers: [Marker]) -> Bool {
  (every _, index in marker_of { index < markers.size }) and every index, marker in markers {
    marker.ids.size > 0 and marker_of.get(marker.ids[0]) == index
  }
}

// Has each head join the first marker that's near their place, or else make their own. Returns the
// markers, which only list their owners so far, and the index of each head's.
fn gather(heads: [Head], camera: Camera) -> (List<Marker>, Map<Id, Size>) {
  proved require heads.all_distinct(head => head.id)
  proved require every head in heads { not camera.view.has(head.spot) }

  claim is_index_of(result.1, result.0)
  claim every id: Id {
    result.1.has(id) == any head in heads { head.id == id }
  }

  claim every marker in result.0 {
    marker.ids.size == 1
      and (any head in heads {
        head.id == marker.ids[0] and identical(head.spot, marker.spot)
      })
      and camera.window.has_on_edge(marker.at)
      and camera.is_toward(marker.spot, marker.at)
  }

  var markers = List<Marker>(), marker_of = Map<Id, Size>()
  for done, head in heads {
    invariant is_index_of(marker_of, markers)
    invariant every id: Id {
      marker_of.has(id) == any i in 0..done { heads[i].id == id }
    }

    at = camera.edge_toward(head.spot)
    if markers.find_where(marker => are_crowded(marker.at, at)) is some(index) {
      marker_of[head.id] = index
    } else {
      marker_of[head.id] = markers.size
      markers.push(Marker { at, spot: head.spot, ids: [head.id], text: head.name })
    }
  }

  (markers, marker_of)
}

// Lists everyone whose pointer isn't drawn in their head's marker, and counts them in its text.
fn add_members(
  edit markers: [Marker],
  marker_of: Map<Id, Size>,
  follows: Follows,
  pointers: [Pointer],
  roster: Roster,
) {
  proved require following.every_chain_ends(follows) and is_index_of(marker_of, markers)
  proved require every marker in markers { marker.ids.size == 1 }

  claim every index, marker in markers {
    marker.ids.size > 0
      and marker.ids[0] == (old markers)[index].ids[0]
      and identical(marker.at, (old markers)[index].at)
      and identical(marker.spot, (old markers)[index].spot)
  }

  claim every marker in markers { marker.ids.all_distinct(id => id) }
  claim every index, marker in markers {
    every id: Id {
      marker.ids.has(id)
        == (id == marker.ids[0]
          or (roster.present.has(id)
            and not is_drawn(pointers, id)
            and marker_of.get(following.head_of(follows, id)) == index))
    }
  }

  heads = following.heads_of(follows)
  drawn = Set.of(pointers.map(pointer => pointer.id))
  prove every id: Id { drawn.has(id) == is_drawn(pointers, id) }
  ids = roster.present.keys().sorted()
  prove ids.all_distinct(id => id)
  prove every id: Id { ids.has(id) == roster.present.has(id) }
  for done, id in ids {
    invariant every index, marker in markers {
      marker.ids.size > 0
        and marker.ids[0] == (old markers)[index].ids[0]
        and identical(marker.at, (old markers)[index].at)
        and identical(marker.spot, (old markers)[index].spot)
    }

    invariant every marker in markers { marker.ids.all_distinct(each => each) }
    invariant every index, marker in markers {
      every other: Id {
        marker.ids.has(other)
          == (other == marker.ids[0]
            or (ids[..done].has(other)
              and not drawn.has(other)
              and marker_of.get(following.head_of(follows, other)) == index))
      }
    }

    index = marker_of.get(heads.get(id) else id) else continue
    if id != markers[index].ids[0] and not drawn.has(id) { markers[index].ids.push(id) }
  }

  for edit marker in markers {
    if marker.ids.size > 1 { marker.text += " +{marker.ids.size - 1}" }
  }
}

fn are_crowded(one: Pixel, other: Pixel) -> Bool {
  across = one.x - other.x
  down = one.y - other.y
  across * across + down * down < marker_spacing * marker_spacing
}
