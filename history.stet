// Keeps track of the summonses that a window knows of. Each update passes them on, so they're known
// even to those who never heard from their makers.

import ./updates { History, Id, Summons, Update }

// Learns all that the update's sender knew.
pub fn hear(edit history: History, update: Update) {
  for maker, summons in update.history { learn(edit history, maker, summons) }

  // An update from an older version has no history, and so only tells of its sender's summons.
  if update.presence is :here(state) and state.role is :presenting(summons) {
    learn(edit history, update.from, summons)
  }
}

// Makes a summons that outranks all that we know of. Its rank depends on nothing else, so makers
// who know the same will tie. Only a faulty peer can bring a number to the top of its range.
pub fn summon(edit history: History, maker: Id) -> Summons {
  summons = Summons {
    serial: (history.get(maker)?.serial else 0).saturating_add(1),
    rank: (history.map((_, known) => known.rank).max() else 0).saturating_add(1),
  }

  learn(edit history, maker, summons)
  summons
}

fn learn(edit history: History, maker: Id, summons: Summons) {
  if history.get(maker) is some(known) and known.serial >= summons.serial { return }
  history[maker] = summons
}
