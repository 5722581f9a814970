// The view that we work out for a leader is the one that they settle on.

part of tagalong

pub proof fn Room.sees_leader(self, leaders: [Id], place: Size, leader: Room) {
  require leaders.get(place) == leader.id, @has_settled_behind(leaders)
  require @is_up_to_date_with(leader, leaders[place + 1..])
  require place == leaders.size - 1 or leader.has_settled_behind(leaders[place + 1..])

  claim @camera.view.surrounds(leader.camera.view)

  above = leaders[place + 1..]
  settles_alike(above, @roster, leader.roster)
  prove settled_view(leaders[place..], @roster) == leader.camera.view
}

proof fn settles_alike(leaders: [Id], ours: Roster, theirs: Roster) {
  require every id in leaders {
    identical(ours.present.get(id)?.state.view, theirs.present.get(id)?.state.view)
      and ours.present.get(id)?.state.window == theirs.present.get(id)?.state.window
  }

  claim identical(settled_view(leaders, ours), settled_view(leaders, theirs))

  if leaders.size > 1 { settles_alike(leaders[1..], ours, theirs) }
}
