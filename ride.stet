// Carries our view along with that of the person we follow.

import ./geometry { View }
import ./glide { Glide }
import ./options { Options }
import ./roster { Roster }
import ./updates { Id }

// What the person that we follow sees, or will see once they've settled.
pub data Destination { view: View, head: Id, plays: Duration }

// The view that the first of a chain of people settles on. The head's is their own, and each of the
// others fits the next one's to their window.
pub spec fn settled_view(chain: [Id], roster: Roster) -> View? {
  state = (try roster.present.get(try chain.first())).state
  if chain.size == 1 { return state.view }
  (try settled_view(chain[1..], roster)).fitted_to(state.window)
}

// `leaders` runs from the person that we follow to the head of the chain. The view is worked out
// from the head's and the windows in between, since waiting for each follower to pass it on would
// add a delay at every link.
pub fn Destination.of(leaders: [Id], roster: Roster) -> Destination {
  require not leaders.is_empty(), leaders.all(id => roster.present.has(id))

  claim identical(settled_view(leaders, roster), some(result.view))
  claim result.view.surrounds(roster.present[leaders[leaders.size - 1]].state.view)
  claim every i in 0..leaders.size {
    settled_view(leaders[i..], roster) is some(theirs) and result.view.surrounds(theirs)
  }

  head = leaders[leaders.size - 1]
  var view = roster.present[head].state.view
  for at, id in reverse leaders[..leaders.size - 1] {
    invariant identical(settled_view(leaders[at..], roster), some(view))
    invariant every i in at..leaders.size {
      settled_view(leaders[i..], roster) is some(theirs) and view.surrounds(theirs)
    }

    view = view.fitted_to(roster.present[id].state.window)
  }

  Destination { view, head, plays: roster.present[head].timing.plays }
}

// The path holds views that aren't yet fitted to our window, so a resize takes effect at once.
pub type Ride { pub readonly leader: Id, path: Glide<View>, head: Id? = none }

pub fn Ride.new(leader: Str, from: View) -> Ride { Ride { leader, path: Glide.resting_at(from) } }

pub fn Ride.steer(edit self, to: Destination, now: Duration, options: Options) {
  claim @leader == old @leader and @target() == to.view

  @path.forget_before(now)
  if to.view != @path.target() {
    if @head == to.head {
      @path.head_for(to.view, max(now, to.plays), options.step_time())
    } else {
      @path.head_for(to.view, now, options.travel_time)
    }
  }

  @head = to.head
}

pub fn Ride.target(self) -> View { @path.target() }
pub fn Ride.view(self, now: Duration) -> View { @path.at(now) }
pub fn Ride.is_settled(self, now: Duration) -> Bool { @path.is_settled(now) }
