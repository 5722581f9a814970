// Decides who is presenting, and remembers whose summons we've already answered.

import ./history { includes, is_serial_taken_over, is_taken_over }
import ./roster { Roster }
import ./updates { History, Id, Summons, Update }

pub data Presenter { id: Id, summons: Summons }

// Summonses whose makers knew of the same ones have the same rank, and then the lowest id wins.
pub fn Presenter.outranks(self, other: Presenter) -> Bool {
  @summons.rank > other.summons.rank or (@summons.rank == other.summons.rank and @id < other.id)
}

// The rule that `outranks` has to follow.
pub spec fn Presenter.wins_or_is(self, other: Presenter) -> Bool {
  if @summons.rank == other.summons.rank {
    @id <= other.id
  } else {
    @summons.rank > other.summons.rank
  }
}

pub spec fn is_presenting(roster: Roster, presenter: Presenter) -> Bool {
  roster.present.get(presenter.id)?.state.role == :presenting(presenter.summons)
}

// Of the others who are presenting and haven't been taken over, returns the one who outranks the
// rest.
pub fn top_presenter(roster: Roster, history: History) -> Presenter? {
  claim if result is some(top) {
    is_presenting(roster, top) and not is_taken_over(history, top.id, top.summons)
  }

  claim every id, peer in roster.present {
    if peer.state.role is :presenting(summons) and not is_taken_over(history, id, summons) {
      result is some(top) and top.wins_or_is(Presenter { id, summons })
    }
  }

  var top: Presenter? = none
  for id, peer in roster.present {
    :presenting(summons) = peer.state.role else continue
    if is_taken_over(history, id, summons) { continue }
    presenter = Presenter { id, summons }
    if top.map(best => presenter.outranks(best)) else true { top = presenter }
  }

  top
}

// Takes over from each summons whose maker isn't here. That includes those that ours outranks, or
// they would get the room back when our talk ends.
pub fn take_over_from_absent(edit history: History, own_id: Id, roster: Roster) {
  claim includes(history, old history) and history.get(own_id) == (old history).get(own_id)
  claim every id, _ in roster.present { history.get(id) == (old history).get(id) }
  claim every id, known in history {
    id == own_id or roster.present.has(id) or known.is_taken_over
  }

  for id, edit known in history {
    if id != own_id and not roster.present.has(id) { known.is_taken_over = true }
  }
}

// For each presenter, the serial of their last summons that we heard, that we answered either way,
// and that we declined. These outlive a presenter's stay, since one who times out may come back
// with the same summons.
pub type Ledger {
  pub readonly heard: Map<Id, Int> = Map(),
  answered: Map<Id, Int> = Map(),
  pub readonly declined: Map<Id, Int> = Map(),
}

pub fn Ledger.new() -> Ledger { Ledger {} }

pub fn Ledger.hear(edit self, update: Update) {
  if update.presence is :here(state) and state.role is :presenting(summons) {
    @heard[update.from] = summons.serial
  }
}

// Says whether the last summons that we heard from this person has been taken over.
pub fn Ledger.is_last_taken_over(self, maker: Id, history: History) -> Bool {
  @heard.get(maker) is some(serial) and is_serial_taken_over(history, maker, serial)
}

// Returns true only the first time. Each of a presenter's updates repeats the summons, and that
// mustn't pull back someone who has panned away.
pub fn Ledger.answer(edit self, presenter: Presenter) -> Bool {
  @answered.put(presenter.id, presenter.summons.serial) != presenter.summons.serial
}

pub spec fn Ledger.has_answered(self, id: Id, summons: Summons) -> Bool {
  @answered.get(id) == summons.serial
}

pub spec fn Ledger.has_answered_all(self) -> Bool {
  every id, serial in @heard { @answered.get(id) == serial }
}

pub fn Ledger.has_declined(self, id: Id, summons: Summons) -> Bool {
  @declined.get(id) == summons.serial
}

pub spec fn Ledger.has_declined_all(self) -> Bool {
  every id, serial in @heard { @declined.get(id) == serial }
}

pub fn Ledger.decline_all(edit self) {
  claim @has_answered_all() and @has_declined_all() and identical(@heard, old @heard)

  @answered = @heard
  @declined = @heard
}
