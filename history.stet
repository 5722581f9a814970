// Keeps track of the summonses that a window knows of, and of which have been taken over. Each
// update passes that on, so it reaches even those who never heard from their makers.
//
// A rank can't say whether a summons was taken over, since that of someone who has heard nothing
// is as low as the oldest.

import ./updates { History, Id, Known, Summons, Update }

fn knows_of(history: History, maker: Id, summons: Summons) -> Bool {
  history.get(maker) is some(known) and known.summons.serial >= summons.serial
}

pub fn is_taken_over(history: History, maker: Id, summons: Summons) -> Bool {
  is_serial_taken_over(history, maker, summons.serial)
}

// A maker's own next summons takes over too.
pub fn is_serial_taken_over(history: History, maker: Id, serial: Int) -> Bool {
  known = history.get(maker) else return false
  known.summons.serial > serial or (known.summons.serial == serial and known.is_taken_over)
}

// Says that `history` knows of every summons and every takeover that `other` does.
pub spec fn includes(history: History, other: History) -> Bool {
  every maker, known in other { has_learned(history, maker, known) }
}

spec fn has_learned(history: History, maker: Id, known: Known) -> Bool {
  knows_of(history, maker, known.summons)
    and if known.is_taken_over { is_taken_over(history, maker, known.summons) }
}

// Learns all that the update's sender knew.
pub fn hear(edit history: History, update: Update) {
  claim includes(history, old history) and includes(history, update.history)

  for maker, known in update.history { learn(edit history, maker, known) }

  // Only an older version leaves its own summons out of the history. It ranks a summons above those
  // that it hears, so that's all there is to tell what its maker knew of.
  :here(state) = update.presence else return
  :presenting(summons) = state.role else return
  if knows_of(history, update.from, summons) { return }
  for _, edit known in history {
    if known.summons.rank < summons.rank { known.is_taken_over = true }
  }

  learn(edit history, update.from, Known { summons })
}

// Makes a summons that takes over from all that we know of. Its rank depends on nothing else, so
// makers who know the same will tie. Only a faulty peer can bring a number to the top of its range.
pub fn summon(edit history: History, maker: Id) -> Summons {
  claim every id, known in old history { is_taken_over(history, id, known.summons) }
  claim every _, known in old history {
    result.rank > known.summons.rank or result.rank == Int.max_value()
  }

  summons = Summons {
    serial: (history.get(maker)?.summons.serial else 0).saturating_add(1),
    rank: (history.map((_, known) => known.summons.rank).max() else 0).saturating_add(1),
  }

  for _, edit known in history { known.is_taken_over = true }
  learn(edit history, maker, Known { summons })
  summons
}

fn learn(edit history: History, maker: Id, news: Known) {
  claim includes(history, old history) and has_learned(history, maker, news)

  if not is_taken_over(history, maker, news.summons) { history[maker] = news }
}
