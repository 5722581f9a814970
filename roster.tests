import json
import ./geometry { View, Window }
import ./updates { Pointing }

type Sender = ann | bo
type Sequence = Int where 0 <= it <= 6

// Each update's name is its sequence number, and a fifth update says that its sender left.
fn update(from: Str, sequence: Int, sent_ms: Int = 0) -> Update {
  state = State {
    name: "{sequence}",
    window: Window { width: 800, height: 600 },
    view: View { center: Point { x: 0.0, y: 0.0 }, width: 800.0, height: 600.0 },
  }

  Update { from, sequence, sent_ms, presence: if sequence == 5 { :left } else { :here(state) } }
}

test "in any order, with repeats, each sender's newest update wins" (mail: [(Sender, Sequence)]) {
  var roster = Roster.new()
  for (sender, sequence) in mail {
    _ = roster.accept(update(sender.name, sequence), 0s, Options {})
  }

  for sender in Sender.all {
    newest = mail.filter(sent => sent.0 == sender).map(sent => sent.1).max()
    shown = roster.present.get(sender.name).map(peer => peer.state.name.to_int() else -1)
    expect shown == if newest == 5 { none } else { newest }
  }
}

test "only a newer update brings back someone who fell silent" {
  var roster = Roster.new()
  expect roster.accept(update("ann", 2), 0s, Options {})
  roster.drop_silent(29s, 30s)
  expect roster.present.has("ann")

  roster.drop_silent(30s, 30s)
  expect not roster.accept(update("ann", each(1, 2)), 31s, Options {}) and roster.present.is_empty()
  expect roster.accept(update("ann", 3), 32s, Options {}) and roster.present.has("ann")
}

test "updates that arrive in a bunch are spread out, but only so far" {
  var roster = Roster.new(), plays = List<Duration>()
  for n, heard in [1000ms, 1010ms, 1020ms, 1400ms] {
    expect roster.accept(update("ann", n, sent_ms: n * 100), heard, Options {})
    plays.push(roster.present["ann"].timing.plays)
  }

  expect plays == [1000ms, 1095ms, 1120ms, 1400ms]
}

test "a sender's wild clock can't hold an update for long" (first: Int, second: Int) {
  var roster = Roster.new()
  expect roster.accept(update("ann", 1, first), 1s, Options {})
  expect roster.accept(update("ann", 2, second), 2s, Options {})
  expect 2s <= roster.present["ann"].timing.plays <= 2100ms
}

// Ann's view is centered at `center` along the x axis, and she has just moved any pointer.
fn Roster.hear_ann(edit self, center: F64, pointer: F64?, sent: Duration, heard: Duration) {
  var next = update("ann", 10 + sent.ms(), sent.ms())
  if edit next.presence is :here(state) {
    state.view.center = Point { x: center, y: 0.0 }
    state.pointer = pointer.map(x => Pointing { at: Point { x, y: 0.0 }, moved_ms: sent.ms() })
  }

  expect @accept(next, heard, Options {})
}

fn Roster.spot_of_ann(self, now: Duration) -> F64 { @present["ann"].spot(now, Options {}).x }

test "a spot is the pointer, until that's hidden or has wholly faded" {
  var roster = Roster.new()
  roster.hear_ann(500.0, 7.0, 0s, 0s)
  expect [0s, 5999ms, 6s].map(now => roster.spot_of_ann(now)) == [7.0, 7.0, 500.0]
  roster.hear_ann(500.0, none, 1s, 1s)
  expect roster.spot_of_ann(1s) == 500.0
}

test "a center is smoothed just as a pointer is, and is exact after three intervals" (
  moves: [(u8, u8)],
) {
  var panning = Roster.new(), pointing = Roster.new(), now = 0s
  for index, (x, wait) in moves {
    panning.hear_ann(F64(x), none, index * 100ms, now)
    pointing.hear_ann(0.0, F64(x), index * 100ms, now)
    for later in [0ms, 30ms, 150ms, 250ms] {
      expect panning.spot_of_ann(now + later).is_near(pointing.spot_of_ann(now + later), 1e-9)
    }

    expect panning.spot_of_ann(now + 300ms) == F64(x)
    now += wait * 1ms
  }
}

test "a center keeps moving behind a pointer, and is on its way when that's hidden" {
  var roster = Roster.new()
  roster.hear_ann(0.0, 7.0, 0s, 0s)
  roster.hear_ann(80.0, 7.0, 1s, 1s)
  roster.hear_ann(80.0, none, 1100ms, 1100ms)
  expect [1100ms, 1200ms].map(now => roster.spot_of_ann(now)) == [40.0, 80.0]
}

test "an update reads back from JSON" (sent: Update) {
  expect json.decode<Update>(json.encode(sent)) == sent
}

test "JSON with an impossible window or view is refused" {
  text = json.encode(update("ann", 1))
  (good, bad) = each((`"height":600},"view"`, `"height":0},"view"`), (`"x":0`, `"x":1e300`))
  expect text.contains(good)
  expect json.decode<Update>(text.replace(good, bad)) fails json.Error { .. }
}
