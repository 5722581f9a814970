import json
import ./geometry { Point, View, Window }

type Sender = ann | bo
type Sequence = Int where 0 <= it <= 6

// Each update's name is its sequence number, and a fifth update says that its sender left.
fn update(from: Str, sequence: Int, sent_ms: Int = 0) -> Update {
  state = State {
    name: "{sequence}",
    window: Window { width: 800, height: 600 },
    view: View { center: Point { x: 0.0, y: 0.0 }, width: 800.0, height: 600.0 },
  }

  Update { from, sequence, sent_ms, presence: if sequence == 5 { :left } else { :here(state) } }
}

test "in any order, with repeats, each sender's newest update wins" (mail: [(Sender, Sequence)]) {
  var roster = Roster.new()
  for (sender, sequence) in mail {
    _ = roster.accept(update(sender.name, sequence), 0s, Options {})
  }

  for sender in Sender.all {
    newest = mail.filter(sent => sent.0 == sender).map(sent => sent.1).max()
    shown = roster.present.get(sender.name).map(peer => peer.state.name.to_int() else -1)
    expect shown == if newest == 5 { none } else { newest }
  }
}

test "only a newer update brings back someone who fell silent" {
  var roster = Roster.new()
  expect roster.accept(update("ann", 2), 0s, Options {})
  roster.drop_silent(29s, 30s)
  expect roster.present.has("ann")

  roster.drop_silent(30s, 30s)
  expect not roster.accept(update("ann", each(1, 2)), 31s, Options {}) and roster.present.is_empty()
  expect roster.accept(update("ann", 3), 32s, Options {}) and roster.present.has("ann")
}

test "updates that arrive in a bunch are spread out, but only so far" {
  var roster = Roster.new(), plays = List<Duration>()
  for n, heard in [1000ms, 1010ms, 1020ms, 1400ms] {
    expect roster.accept(update("ann", n, sent_ms: n * 100), heard, Options {})
    plays.push(roster.present["ann"].timing.plays)
  }

  expect plays == [1000ms, 1095ms, 1120ms, 1400ms]
}

test "a sender's wild clock can't hold an update for long" (first: Int, second: Int) {
  var roster = Roster.new()
  expect roster.accept(update("ann", 1, first), 1s, Options {})
  expect roster.accept(update("ann", 2, second), 2s, Options {})
  expect 2s <= roster.present["ann"].timing.plays <= 2100ms
}

test "an update reads back from JSON" (sent: Update) {
  expect json.decode<Update>(json.encode(sent)) == sent
}

test "JSON with an impossible window or view is refused" {
  text = json.encode(update("ann", 1))
  (good, bad) = each((`"height":600},"view"`, `"height":0},"view"`), (`"x":0`, `"x":1e300`))
  expect text.contains(good)
  expect json.decode<Update>(text.replace(good, bad)) fails json.Error { .. }
}
