// Terms for rules 5, 6, 10 and 11: labels, pointers and markers.

part of tagalong

// Every label that's drawn, of a pointer or a marker.
pub spec fn all_labels(shown: [Pointer], marked: [Marker]) -> [Label] {
  shown.map(pointer => pointer.label).filter_map(label => label)
    + marked.map(marker => marker.label).filter_map(label => label)
}

// Says that this pointer's owner is here, and hasn't hidden it. From three send intervals after
// their newest update, it's at just the point that the update gave.
pub spec fn Room.rests_where_it_was_left(self, pointer: Pointer) -> Bool {
  peer = @roster.present.get(pointer.id) else return false
  trail = peer.trail else return false
  peer.state.pointer == trail.pointing
    and if @clock >= peer.rests_by(@options) {
      identical(@camera.locate(trail.pointing.at), some(pointer.at))
    }
}

// Says that this person is outside our party, their pointer isn't drawn, and their head's spot is
// outside our window.
pub spec fn Room.is_owed_a_marker(self, id: Id, follows: Follows, shown: [Pointer]) -> Bool {
  head = following.head_of(follows, id)
  @roster.present.has(id)
    and not markers.is_drawn(shown, id)
    and head != following.head_of(follows, @id)
    and markers.is_outside(head, @roster, @camera, @clock, @options)
}

// Says that the markers list just those who are owed one, once each and with their head, and that
// each owner is a head.
pub spec fn Room.marks_everyone_once(
  self,
  marked: [Marker],
  follows: Follows,
  shown: [Pointer],
) -> Bool {
  markers.list_nobody_twice(marked)
    and markers.keep_parties_together(marked, follows)
    and (every marker in marked { marker.ids.first() is some(owner) and not follows.has(owner) })
    and every id: Id {
      markers.is_listed(marked, id) == @is_owed_a_marker(id, follows, shown)
    }
}

pub spec fn Room.points_to_owners(self, marked: [Marker]) -> Bool {
  every marker in marked {
    markers.points_to_owner(marker, @roster, @camera, @clock, @options)
  }
}
