// Carries our view along with that of the person we follow.

import ./geometry { View }
import ./glide { Glide }
import ./options { Options }
import ./roster { Roster }
import ./updates { Id }

// What the person that we follow sees, or will see once they've settled. It's confirmed if
// everyone in the chain was last heard to see just what we worked out for them.
pub data Destination { view: View, head: Id, plays: Duration, is_confirmed: Bool }

// The view that the first of these leaders settles on. The head's is their own, and each of the
// others fits the next one's to their window.
pub spec fn settled_view(leaders: [Id], roster: Roster) -> View? {
  state = (try roster.present.get(try leaders.first())).state
  if leaders.size == 1 { return state.view }
  (try settled_view(leaders[1..], roster)).fitted_to(state.window)
}

// `leaders` runs from the person that we follow to the head of the chain. The view is worked out
// from the head's and the windows in between, since waiting for each follower to pass it on would
// add a delay at every link.
pub fn Destination.of(leaders: [Id], roster: Roster) -> Destination {
  require not leaders.is_empty(), leaders.all(id => roster.present.has(id))

  claim identical(settled_view(leaders, roster), some(result.view))
  claim result.view.surrounds(roster.present[leaders[leaders.size - 1]].state.view)
  claim every i in 0..leaders.size {
    settled_view(leaders[i..], roster) is some(theirs) and result.view.surrounds(theirs)
  }

  claim if result.is_confirmed {
    every id in leaders { result.view.surrounds(roster.present[id].state.view) }
  }

  head = leaders[leaders.size - 1]
  var view = roster.present[head].state.view, is_confirmed = true
  for at, id in reverse leaders[..leaders.size - 1] {
    invariant identical(settled_view(leaders[at..], roster), some(view))
    invariant every i in at..leaders.size {
      settled_view(leaders[i..], roster) is some(theirs) and view.surrounds(theirs)
    }

    invariant if is_confirmed {
      every i in at..leaders.size { view.surrounds(roster.present[leaders[i]].state.view) }
    }

    state = roster.present[id].state
    view = view.fitted_to(state.window)
    if view != state.view { is_confirmed = false }
  }

  Destination { view, head, plays: roster.present[head].timing.plays, is_confirmed }
}

// The path holds views that aren't yet fitted to our window, so a resize takes effect at once.
pub type Ride { path: Glide<View>, head: Id? = none, is_confirmed: Bool = false }

pub fn Ride.new(from: View) -> Ride { Ride { path: Glide.resting_at(from) } }

pub fn Ride.steer(edit self, to: Destination, now: Duration, options: Options) {
  claim @target() == to.view
  claim if @is_settled(now) { to.is_confirmed }

  @path.forget_before(now)
  if to.view != @path.target() {
    if @head == to.head {
      @path.head_for(to.view, max(now, to.plays), options.step_time())
    } else {
      @path.head_for(to.view, now, options.travel_time)
    }
  }

  @head = to.head
  @is_confirmed = to.is_confirmed
}

pub fn Ride.target(self) -> View { @path.target() }
pub fn Ride.view(self, now: Duration) -> View { @path.at(now) }
pub fn Ride.is_settled(self, now: Duration) -> Bool { @is_confirmed and @path.is_settled(now) }
