// Decides when to tell the others about our state, and numbers what's sent.

import ./chains { Chain, have_same_links }
import ./options { Options }
import ./updates { History, Id, Presence, State, Update }

type Sent { state: State, history: History, chain: Chain, at: Duration }

pub type Outbox {
  pub readonly count: Int = 0,
  pub readonly has_left: Bool = false,
  last: Sent? = none,
}

pub fn Outbox.new() -> Outbox { Outbox {} }

pub fn Outbox.is_due(
  self,
  state: State,
  history: History,
  chain: Chain,
  now: Duration,
  options: Options,
) -> Bool {
  if @has_left { return false }
  last = @last else return true

  // The sooner the others hear who follows whom, the less likely they are to close a circle.
  if state.role != last.state.role or not have_same_links(chain, last.chain) { return true }
  is_unchanged = state == last.state and history == last.history
  now - last.at >= if is_unchanged { options.heartbeat } else { options.send_interval }
}

pub fn Outbox.send(
  edit self,
  from: Id,
  presence: Presence,
  history: History,
  chain: Chain,
  now: Duration,
) -> Update {
  claim result.sequence == @count and @count > old @count

  @count += 1
  match presence {
    :here(state) => @last = Sent { state, history, chain, at: now }
    :left => @has_left = true
  }

  Update { from, sequence: @count, sent_ms: now.ms(), presence, history, chain }
}
