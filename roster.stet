// Who is here, and the newest that has been heard from each of them.

import ./updates { Id, State, Update }

pub data Peer {
  state: State,
  sequence: Int,
  sent: Duration,  // On the sender's clock. The other times are on ours.
  heard: Duration,

  // When to start showing this state. It's a little after `heard` if the update came early.
  plays: Duration,
}

pub type Roster {
  pub readonly present: Map<Id, Peer> = Map(),

  // This outlives a person's stay, so that a late update can't bring them back.
  pub readonly newest: Map<Id, Int> = Map(),
}
  claim every id, peer in @present { @newest.get(id) == peer.sequence }

pub fn Roster.new() -> Roster { Roster {} }

pub fn Roster.is_late(self, update: Update) -> Bool {
  claim result == (@newest.get(update.from) is some(newest) and update.sequence <= newest)

  update.sequence <= (@newest.get(update.from) else return false)
}

// Keeps the update and returns true, unless it's late. It's held back for at most `longest_hold`.
pub fn Roster.accept(edit self, update: Update, now: Duration, longest_hold: Duration) -> Bool {
  claim result == not (old self).is_late(update)
  claim if not result { identical(self, old self) }
  claim if result {
    @newest.get(update.from) == update.sequence and match update.presence {
      :here(state) => @present.get(update.from) is some(peer) and identical(peer.state, state)
      :left => not @present.has(update.from)
    }
  }

  claim every other: Id {
    other == update.from
      or (@newest.get(other) == (old @newest).get(other)
        and identical(@present.get(other), (old @present).get(other)))
  }

  if @is_late(update) { return false }

  @newest[update.from] = update.sequence
  match update.presence {
    :left => @present.swap_remove(update.from)
    :here(state) => {
      sent = Duration.from_ms(update.sent_ms)
      on_pace = @present.get(update.from).map(peer => peer.next_play_time(sent)) else now
      plays = max(now, min(on_pace, now + longest_hold))
      @present[update.from] = Peer { state, sequence: update.sequence, sent, heard: now, plays }
    }
  }

  true
}

// Playing updates as far apart as they were sent hides the network's jitter. They're played a
// twentieth closer than that, so that the delay left by one slow update wears off.
fn Peer.next_play_time(self, sent: Duration) -> Duration {
  gap = sent - @sent
  @plays + gap - gap / 20
}

// Drops those who haven't been heard from for `timeout`. A newer update brings them back.
pub fn Roster.drop_silent(edit self, now: Duration, timeout: Duration) {
  claim identical(@newest, old @newest)

  @present.retain((_, peer) => now - peer.heard < timeout)
}
