// Updates from the versions of this package that sent no chain, and at first no history either.

import json { Json }
import tagalong { History, Presence, Room, Update }
import ./harness { meet, run }
import ./helpers { due, join, tell }

const free = `"free"`

fn presenting(serial: Int, rank: Int) -> Text {
  `{"presenting":{"serial":` + "{serial}" + `,"rank":` + "{rank}" + `}}`
}

fn hear(edit room: Room, from: Str, sequence: Int, role: Str) {
  text = `{"from":"FROM","sequence":SEQUENCE,"sent_ms":0,"presence":{"here":{"name":"",`
    + `"window":{"width":1600,"height":900},`
    + `"view":{"center":{"x":0,"y":0},"width":1600,"height":900},"role":ROLE}}}`
  filled = text.replace("FROM", from).replace("SEQUENCE", "{sequence}").replace("ROLE", role)
  expect room.receive(json.decode<Update>(filled), 0s)
}

test "an older window's summons is obeyed, though its ranks start again after each talk" {
  var cy = join("cy")
  hear(edit cy, "ann", 1, presenting(serial: 1, rank: 5))
  expect cy.frame(0s).leaders == ["ann"]
  hear(edit cy, "ann", 2, free)
  expect cy.frame(0s).leaders.is_empty()

  (from, serial) = each(("ann", 2), ("bo", 1))
  hear(edit cy, from, 3, presenting(serial, rank: 1))
  expect cy.frame(0s).leaders == [from]
}

test "an older window's summons is taken over for good, by a rank that older windows obey" {
  var bo = join("bo"), cy = join("cy")
  hear(edit bo, "ann", 1, presenting(serial: 1, rank: 5))
  bo.summon()
  update = due(edit bo, 0s)
  expect json.encode(update).contains(presenting(serial: 1, rank: 6))
  cy.receive(update, 0s)
  bo.stop_presenting()
  tell(edit bo, edit cy, 0s)
  hear(edit cy, "ann", 2, presenting(serial: 1, rank: 5))
  expect cy.frame(0s).presenter is none
}

test "an older window's summons takes over for good from a lower rank, but not from its own" {
  var ann = join("ann"), cy = join("cy")
  ann.summon()
  tell(edit ann, edit cy, 0s)
  (rank, afterward) = each((1, some("ann")), (2, none))
  hear(edit cy, "bo", 1, presenting(serial: 1, rank))
  hear(edit cy, "bo", 2, free)
  expect cy.frame(0s).presenter == afterward
}

test "an older window that repeats a summons that's over doesn't end a later one" {
  var bo = join("bo"), zed = join("zed")
  hear(edit bo, "ann", 1, presenting(serial: 1, rank: 5))
  bo.summon()
  bo.stop_presenting()
  zed.summon()
  tell(edit zed, edit bo, 0s)
  hear(edit bo, "ann", 2, presenting(serial: 1, rank: 5))
  expect bo.frame(0s).leaders == ["zed"]
}

data OlderUpdate is Json {
  from: Text,
  sequence: Int,
  sent_ms: Int,
  presence: Presence,
  history: History = Map(),
}

fn as_older(update: Update) -> Update {
  json.decode<Update>(json.encode(json.decode<OlderUpdate>(json.encode(update))))
}

test "an older window reads all of our update but its chain, and we read what it sends" {
  var rooms = meet("ann bo")
  rooms[0].summon()
  run(edit rooms, 0s, 1s)
  update = due(edit rooms[1], 3s)
  expect update.chain.has("ann") and as_older(update) == Update { ..update, chain: Map() }
}

test "a circle of older windows that we all hear is broken for good, once it's known to be real" {
  var rooms = meet("ann bo cy")
  for index, leader in ["bo", "cy", "ann"] { rooms[index].follow(leader) }
  mail = [(1, 0s), (2, 100ms), (1, 1s)]
  is_bo_heard_again = each(false, true)
  for (from, now) in mail[..if is_bo_heard_again { 3 } else { 2 }] {
    rooms[0].receive(as_older(due(edit rooms[from], now)), now)
    _ = rooms[0].frame(now)
  }

  rooms[2].stop_following()
  rooms[0].receive(as_older(due(edit rooms[2], 1s)), 1s)
  expect rooms[0].frame(1s).leaders.is_empty() == is_bo_heard_again
}
