// What one machine tells the others.

import json { Json }
import ./chains { Chain }
import ./geometry { Point, View, Window }

// Names one window for as long as it's open. Sequence numbers start again with each room, so the
// updates of a new room that reused an id would look late.
pub type Id = Text

// Each update holds all of its sender's state, so the newest is enough, whatever else was lost.
pub data Update is Json {
  from: Id,
  sequence: Int,

  // On the sender's own clock. It's only compared with the same sender's other updates.
  sent_ms: Int,
  presence: Presence,

  // Older versions of this package leave out one or both of these.
  history: History = Map(),
  chain: Chain = Map(),
}

pub type Presence = here(State) | left

pub spec fn Update.state(self) -> State? {
  if @presence is :here(state) { state } else { none }
}

pub data State {
  name: Text,
  window: Window,
  view: View,
  pointer: Pointing? = none,
  role: Role = :free,
}

pub type Role = free | following(Id) | presenting(Summons)

// `serial` tells a presenter's summonses apart, and `rank` decides between presenters.
pub data Summons { serial: Int, rank: Int }

// The newest summons that a window knows of, from each window that has made one.
pub type History = Map<Id, Known>

pub data Known { summons: Summons, is_taken_over: Bool = false }

// `moved_ms` is on the sender's clock. It tells a newcomer how long the pointer has been idle.
pub data Pointing { at: Point, moved_ms: Int }
