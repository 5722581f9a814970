// Updates from the version of this package that sent no history.

import json
import tagalong { Room, Update }
import ./helpers { due, join, tell }

const free = `"free"`

fn presenting(serial: Int, rank: Int) -> Text {
  `{"presenting":{"serial":` + "{serial}" + `,"rank":` + "{rank}" + `}}`
}

fn hear(edit room: Room, from: Str, sequence: Int, role: Str) {
  text = `{"from":"FROM","sequence":SEQUENCE,"sent_ms":0,"presence":{"here":{"name":"",`
    + `"window":{"width":1600,"height":900},`
    + `"view":{"center":{"x":0,"y":0},"width":1600,"height":900},"role":ROLE}}}`
  filled = text.replace("FROM", from).replace("SEQUENCE", "{sequence}").replace("ROLE", role)
  expect room.receive(json.decode<Update>(filled), 0s)
}

test "an older window's summons is obeyed, though its ranks start again after each talk" {
  var cy = join("cy")
  hear(edit cy, "ann", 1, presenting(serial: 1, rank: 5))
  expect cy.frame(0s).leaders == ["ann"]
  hear(edit cy, "ann", 2, free)
  expect cy.frame(0s).leaders.is_empty()

  (from, serial) = each(("ann", 2), ("bo", 1))
  hear(edit cy, from, 3, presenting(serial, rank: 1))
  expect cy.frame(0s).leaders == [from]
}

test "an older window's summons is taken over for good, by a rank that older windows obey" {
  var bo = join("bo"), cy = join("cy")
  hear(edit bo, "ann", 1, presenting(serial: 1, rank: 5))
  bo.summon()
  update = due(edit bo, 0s)
  expect json.encode(update).contains(presenting(serial: 1, rank: 6))
  cy.receive(update, 0s)
  bo.stop_presenting()
  tell(edit bo, edit cy, 0s)
  hear(edit cy, "ann", 2, presenting(serial: 1, rank: 5))
  expect cy.frame(0s).presenter is none
}

test "an older window's summons takes over for good from a lower rank, but not from its own" {
  var ann = join("ann"), cy = join("cy")
  ann.summon()
  tell(edit ann, edit cy, 0s)
  (rank, afterward) = each((1, some("ann")), (2, none))
  hear(edit cy, "bo", 1, presenting(serial: 1, rank))
  hear(edit cy, "bo", 2, free)
  expect cy.frame(0s).presenter == afterward
}

test "an older window that repeats a summons that's over doesn't end a later one" {
  var bo = join("bo"), zed = join("zed")
  hear(edit bo, "ann", 1, presenting(serial: 1, rank: 5))
  bo.summon()
  bo.stop_presenting()
  zed.summon()
  tell(edit zed, edit bo, 0s)
  hear(edit bo, "ann", 2, presenting(serial: 1, rank: 5))
  expect bo.frame(0s).leaders == ["zed"]
}
