// Who is here, and the newest that has been heard from each of them.

import ./chains { Chain }
import ./following { Follows }
import ./geometry { Point }
import ./glide { Glide }
import ./options { Options }
import ./timing { Timing }
import ./trail { Trail, center_after }
import ./updates { Id, State, Update }

// `center` is that of their view. It's kept up behind a pointer too, which can fade at any time.
pub data Peer {
  state: State,
  chain: Chain,
  sequence: Int,
  timing: Timing,
  trail: Trail?,
  center: Glide<Point>,
}

// Where this person is: at their pointer, or if that's hidden or has wholly faded, at the center of
// their view.
pub fn Peer.spot(self, now: Duration, options: Options) -> Point {
  if @trail is some(trail) and trail.opacity(now, options) > 0.0 {
    trail.at(now)
  } else {
    @center.at(now)
  }
}

pub fn Peer.is_silent(self, now: Duration, timeout: Duration) -> Bool {
  now - @timing.heard >= timeout
}

// An update is held for at most one interval, and its step takes two.
pub spec fn Peer.rests_by(self, options: Options) -> Duration {
  @timing.heard + options.send_interval + options.send_interval * 2
}

// Says that this is their spot. From three send intervals after their newest update, it's just the
// point that the update gave.
pub spec fn Peer.is_at(self, spot: Point, now: Duration, options: Options) -> Bool {
  identical(spot, @spot(now, options))
    and if now >= @rests_by(options) {
      if @trail is some(trail) and trail.opacity(now, options) > 0.0 {
        @state.pointer?.at == spot
      } else {
        @state.view.center == spot
      }
    }
}

pub type Roster {
  pub readonly present: Map<Id, Peer> = Map(),

  // This outlives a person's stay, so that a late update can't bring them back.
  pub readonly newest: Map<Id, Int> = Map(),
}
  claim every id, peer in @present { @newest.get(id) == peer.sequence }
  claim every _, peer in @present { peer.trail?.pointing == peer.state.pointer }
  claim every _, peer in @present { peer.center.target() == peer.state.view.center }

pub fn Roster.new() -> Roster { Roster {} }

// Says that nobody was heard after `now`, and that each pointer and center will come to rest in
// time.
pub spec fn Roster.is_on_time(self, now: Duration, options: Options) -> Bool {
  every _, peer in @present {
    peer.timing.heard <= now
      and peer.center.is_settled(peer.rests_by(options))
      and if peer.trail is some(trail) { trail.is_at_rest(peer.rests_by(options)) }
  }
}

pub fn Roster.is_late(self, update: Update) -> Bool {
  claim result == (@newest.get(update.from) is some(newest) and update.sequence <= newest)

  @has_heard_update(update.from, update.sequence)
}

// Says whether we've heard this update of theirs, or a newer one.
pub fn Roster.has_heard_update(self, id: Id, sequence: Int) -> Bool {
  sequence <= (@newest.get(id) else return false)
}

// Keeps the update and returns true, unless it's late.
pub fn Roster.accept(edit self, update: Update, now: Duration, options: Options) -> Bool {
  claim result == not (old self).is_late(update)
  claim if not result { identical(self, old self) }
  claim if result {
    @newest.get(update.from) == update.sequence and match update.presence {
      :here(state) => @present.get(update.from) is some(peer) and identical(peer.state, state)
      :left => not @present.has(update.from)
    }
  }

  claim every other: Id {
    other == update.from
      or (@newest.get(other) == (old @newest).get(other)
        and identical(@present.get(other), (old @present).get(other)))
  }

  claim if (old self).is_on_time(now, options) { @is_on_time(now, options) }

  if @is_late(update) { return false }

  @newest[update.from] = update.sequence
  match update.presence {
    :left => @present.swap_remove(update.from)
    :here(state) => {
      previous: read Peer? = @present.get(update.from)
      timing = Timing.after(previous?.timing, Duration.from_ms(update.sent_ms), now, options)
      trail = state.pointer.map(pointing => Trail.after(previous?.trail, pointing, timing, options))
      center = center_after(previous?.center, state.view.center, timing, options)
      @present[update.from] = Peer {
        state,
        chain: update.chain,
        sequence: update.sequence,
        timing,
        trail,
        center,
      }
    }
  }

  true
}

// Lists whom each person has asked to follow, if that's `own_id` or someone who's here.
pub fn Roster.requests(self, own_id: Id) -> Follows {
  claim every id: Id {
    result.get(id)
      == if @present.get(id)?.state.role is some(:following(leader))
          and (leader == own_id or @present.has(leader)) {
            some(leader)
          } else {
            none
          }
  }

  var requests = Follows()
  for id, peer in @present {
    :following(leader) = peer.state.role else continue
    if leader == own_id or @present.has(leader) { requests[id] = leader }
  }

  requests
}

// Drops those who haven't been heard from for `timeout`. A newer update brings them back.
pub fn Roster.drop_silent(edit self, now: Duration, timeout: Duration) {
  claim identical(@newest, old @newest)
  claim every id, peer in @present { identical((old @present).get(id), peer) }

  @present.retain((_, peer) => not peer.is_silent(now, timeout))
}
