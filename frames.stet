// Moves our view on, and works out what a frame shows.

part of tagalong

// Acts on what has been heard, and then moves our view. Returns who follows whom, and our leaders.
fn Room.advance(edit self, now: Duration) -> ignorable (Follows, List<Id>) {
  claim @has_caught_up_since(old self) and @is_described_by(result.0, result.1)
  claim if @leader() is none { identical(@camera, old @camera) }
  claim if @is_settled() and not result.1.is_empty() { @has_settled_behind(result.1) }
  claim if @is_settled() {
    every id in result.1 { @sees_view_of(id) }
  }

  @clock = max(@clock, now)
  (follows, leaders) = @catch_up()
  if edit @stance is :following(_, ride) {
    destination = Destination.of(leaders, @roster)
    ride.steer(destination, @clock, @options)
    proof geometry.equal_views_fit_alike(ride.target(), destination.view, @camera.window)
    @camera = Camera.showing(ride.view(@clock), @camera.window)
  }

  (follows, leaders)
}

fn Room.is_settled(self) -> Bool {
  if @stance is :following(_, ride) { ride.is_settled(@clock) } else { true }
}

fn Room.people(self, follows: Follows) -> List<Person> {
  claim are_linked_by(result, follows)
  claim every person in result { @is_here(person.id) }
  claim every id: Id {
    if @is_here(id) {
      any person in result { person.id == id }
    }
  }

  var people =
    @roster.present.map((id, peer) => Person { id, name: peer.state.name, leader: follows.get(id) })
  people.push(Person { id: @id, name: @name, leader: follows.get(@id) })
  people.sort_with((a, b) => a.id < b.id)
  people
}

// Returns the pointers and the markers, with their labels. `own_head` is the head of our own party.
fn Room.show_others(
  edit self,
  follows: Follows,
  own_head: Id,
  presenter: Id?,
  measure: fn(Str) -> LabelSize,
) -> (List<Pointer>, List<Marker>) {
  proved require following.every_chain_ends(follows) and own_head == following.head_of(follows, @id)

  claim identical(self, Room {
    ..old self,
    pointer_offsets: @pointer_offsets,
    marker_offsets: @marker_offsets,
  })

  claim pointers.has_all_in_view(result.0, @roster, @camera, @clock, @options)
  claim every pointer in result.0 { @rests_where_it_was_left(pointer) }
  claim @marks_everyone_once(result.1, follows, result.0) and @points_to_owners(result.1)
  claim labels.are_clear(all_labels(result.0, result.1), @camera.window)

  var shown = visible_pointers(@roster, @camera, @clock, @options)
  var marked = edge_markers(own_head, presenter, follows, shown, @roster, @camera, @clock, @options)
  @add_labels(edit shown, edit marked, measure)
  (shown, marked)
}

// Pointers' labels have first pick.
fn Room.add_labels(
  edit self,
  edit shown: [Pointer],
  edit marked: [Marker],
  measure: fn(Str) -> LabelSize,
) {
  claim labels.are_clear(all_labels(shown, marked), @camera.window)
  claim every i, pointer in shown {
    identical(pointer, Pointer { ..(old shown)[i], label: pointer.label })
  }

  claim every i, marker in marked {
    identical(marker, Marker { ..(old marked)[i], label: marker.label })
  }

  var layout = Layout.new(@camera.window)
  first = layout.place_all(shown.map(pointer => pointer.tag()), edit @pointer_offsets, measure)
  second = layout.place_all(marked.map(marker => marker.tag()), edit @marker_offsets, measure)
  for i, edit pointer in shown { pointer.label = first[i] }
  for i, edit marker in marked { marker.label = second[i] }
  prove shown.map(pointer => pointer.label) == first
  prove marked.map(marker => marker.label) == second
}
