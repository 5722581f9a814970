// Terms for rule 1: a settled follower sees all that their leaders see.

part of tagalong

// Says whether our view has all of this person's, as of their newest update.
pub spec fn Room.sees_view_of(self, id: Id) -> Bool {
  @heard_from(id) is some(state) and @camera.view.surrounds(state.view)
}

// Says that our view is just what the first of these leaders settles on, fitted to our window, and
// so has all that each of them settles on.
pub spec fn Room.has_settled_behind(self, leaders: [Id]) -> Bool {
  settled_view(leaders, @roster) is some(view)
    and @camera.view == view.fitted_to(@camera.window)
    and every i in 0..leaders.size {
      settled_view(leaders[i..], @roster) is some(theirs) and @camera.view.surrounds(theirs)
    }
}

// Says that we've heard the window of this leader, and the same as they have from those `above`
// them. If there's nobody above them, we've heard their view instead.
pub spec fn Room.is_up_to_date_with(self, leader: Room, above: [Id]) -> Bool {
  @heard_from(leader.id) is some(state)
    and state.window == leader.camera.window
    and (above.size > 0 or identical(state.view, leader.camera.view))
    and every id in above {
      identical(@heard_from(id)?.view, leader.heard_from(id)?.view)
        and @heard_from(id)?.window == leader.heard_from(id)?.window
    }
}
