# tagalong
Shows collaborators' pointers on a shared canvas, and lets people follow one another's view.

You pass in other people's updates, local input and the time. You get back what to draw: smoothed
pointers with separate name labels, markers that point to the people outside the window, the local
view, and who is following whom. The package has no network, clock or screen of its own. Updates may
be late, repeated, out of order or lost, and machines' clocks needn't agree.

Add it to a program with `stet add DIR team/tagalong`, where DIR is this folder.

```stet
import json
import team/tagalong { Point, Room, Update, View, Window }

fn main() {
  slide = View { center: Point { x: 0.0, y: 0.0 }, width: 1600.0, height: 900.0 }

  // Each machine has a room. An id names one open window, so make a new one on every start.
  var ann = Room.new("ann-7f3a", "Ann", Window { width: 1600, height: 900 }, slide)
  var bo = Room.new("bo-91c2", "Bo", Window { width: 400, height: 800 }, slide)

  ann.pan(300.0, 0.0)
  ann.point_at(800.0, 450.0, 0s)
  ann.summon()

  // On each frame, send any update that's due, take in those that have arrived, and draw.
  for ms in 0..=500 by 20 {
    now = ms * 1ms
    if ann.next_update(now) is some(update) {
      message = json.encode(update)
      bo.receive(json.decode<Update>(message), now)
    }

    frame = bo.frame(now)
    if ms < 500 { continue }
    Console.print("Bo follows {frame.leaders.join(", ")} at a zoom of {frame.camera.zoom()}")
    for pointer in frame.pointers {
      Console.print("{pointer.name} points at {pointer.at.x}, {pointer.at.y}")
    }
  }

  // Bo pans away, and a marker on his window's edge shows the way back.
  bo.pan(0.0, 1000.0)
  for marker in bo.frame(500ms).markers {
    Console.print("The marker for {marker.text} is at {marker.at.x}, {marker.at.y}")
  }
}
```
It prints:

    Bo follows ann-7f3a at a zoom of 0.25
    Ann points at 200, 400
    The marker for Ann is at 200, 0

demo/ is a longer example, which prints an SVG of three people's windows. To see it, run
`stet build demo/main.stet -o tmp/demo && tmp/demo > tmp/demo.svg`.

## A room's calls
`now` is a Duration since any fixed start, on a clock that doesn't jump. Positions are in the
window's pixels.

| Call | What it does |
|-|-|
| `receive(update, now)` | Takes in an update. Returns false if it's late, repeated or our own. |
| `next_update(now)` | Returns an update to send to everyone, if one is due. Keep calling it from a timer while nothing is drawn, or the others drop us after 30 s. |
| `frame(now, measure)` | Returns the `camera`, the `pointers`, the `markers`, the `people` with whom each follows, our chain of `leaders`, the `presenter`, whom we're `waiting_for`, and whether the view `is_settled`. `measure` gives the size of the label for a name or a marker's text. Leave it out only for a 13-pixel monospace font: the default gives 8 pixels for each column that the text takes in a terminal, plus 12. |
| `point_at(x, y, now)`, `hide_pointer()` | Moves or hides our pointer. |
| `pan(right, down)`, `zoom(factor, x, y)`, `look_at(view)` | Moves our view, and stops following or waiting. |
| `resize(window)` | Changes the window's size, and keeps following or waiting. `Window.of(width, height)` is none for a minimized window, so skip that. |
| `follow(id)`, `stop_following()` | `follow` fails with `:not_here` or `:would_make_circle`. `stop_following` ends a wait too. |
| `summon()`, `stop_presenting()` | Has everyone follow us, and lets them go. |
| `leave(now)` | Returns the last update to send. `next_update` returns none from then on, so coming back takes a new room. |

In a chain, a view goes straight to the head's, and isn't settled until everyone in between has been
heard to get there too. A follower goes by the newest view that they heard from the head. So while
they or their leader can't hear the head, the two may see different places, for up to the timeout.

A camera has `view`, `zoom()`, `to_window(point)` and `to_canvas(x, y)`. `Room.new` also takes
`Options` (options.stet), for how often to send, when to fade, and whether to obey a summons.

## Your server
A room believes what it's told, so have your server drop an update unless its `from` is its sender.

If only some people may present, keep a `History` for each room, which starts empty. In place of
each update, including a goodbye, pass on `tagalong.vet(update, may_present, edit trusted)`, where
`trusted` is that history. Nobody else can then start or end a talk, and a presenter's new window
still learns of her dead one's talk from the audience. A server in another language does as `vet`
does:
- If the sender may present, pass the update on as it is, and merge its `history` into the room's.
  For each id, keep the entry with the higher `serial`, or in a tie, one that `is_taken_over`.
- Otherwise, replace its `history` with the room's, and change a `role` of `presenting` to `free`.

Don't just empty the others' `history`, or a presenter who reloads can't get the room back. For the
same reason, keep the room's history through a restart of the server.

## Lost connections
When the person that we follow times out, we wait for them, however long it takes. Our view stays
where it is, and we follow nobody, which is what the others see too. Each frame's `waiting_for` has
their id. They aren't in `people` by then, so to say "Waiting for Ann", keep the name from an earlier
frame. In a chain, we only wait for the person that we follow directly.

From the first frame after they're heard again, we follow them, and our view travels to theirs. If we
had chosen them, we carry on after their talk ends. If their summons took us, we're let go then.

A wait is over for good when:
- Their goodbye arrives. A goodbye never starts one.
- Their summons took us, and we learn that it has ended or been taken over.
- We follow someone else, by choice or by a summons, or start to present.
- We pan, zoom, `look_at` or `stop_following`. Pointing and resizing don't end it.

If they come back following us, that circle is broken at its lowest id, like any other. When a
presenter times out, a summons that had lost to theirs doesn't take anyone who's following or waiting
until its maker is heard again, since it may be our own connection that's lost.

Waiting has limits:
- Once such a summons has taken a presenter's audience, they may not get that presenter back.
- If a goodbye is lost, the wait may go on until we end it ourselves.
- The order of a goodbye and a heartbeat can decide whether someone who's waiting joins another
  talk.

## Circles
Each follower's update has a `chain`, which passes on who follows whom above them. So as long as
each member of a circle hears the person that they follow, the request that would close it is
refused, or it's broken at its lowest id. A frame's `people` and `leaders` still only have those
whom we hear ourselves.

A circle that we see may not be real, if we missed the end of one of its links. So at first its
lowest id only *pauses*. That's like a wait, except that `waiting_for` is none. If the circle turns
out to be open, they follow again. **Once everyone in it has been heard since the update that closed
it,** first hand or through their leader, it counts as real, and they have to ask again. That
usually takes less than a heartbeat. The rule has limits:
- If a real circle opens before then, its lowest id follows again without asking.
- An update counts as of when it arrives. So one that was held up on the way can confirm a circle
  that never existed. So can a link that ended and was made again, with neither heard.
- A frame goes by the last link that we heard from each person, until they time out. So if we stop
  hearing someone, a pause may last that long, and views may take that long to come to rest.

## Markers
A person's *spot* is their pointer, or the center of their view if that pointer is hidden or has
wholly faded. A *party* is the head of a chain and everyone who follows them, and may be one person.
Each party but our own gets a marker while its head's spot is outside our window.

The presenter's party goes first, and then the rest by their head's id. Each joins the first marker
that's less than 24 pixels from its place, or else makes its own, and its head is then the *owner*.
Markers are returned in the order that they're made, and don't fade.

| Field | What it is |
|-|-|
| `at` | The pixel where the line from the window's center to the owner's spot crosses the edge. |
| `spot` | The owner's spot, on the canvas. |
| `ids` | The owner, and then the other members in order, except those whose pointers are drawn. |
| `text` | The owner's name, with how many others are listed, as in "Ann +3". |
| `label` | Where to draw the text, or none if there's no room. Pointers' labels have first pick. |

Markers need nothing new in an update, so they point to people on older versions too.

## Summonses
A summons takes over for good from every one that its maker knew of, even if that presenter's window
has died. Each update's `history` passes on the summonses that its sender knows of. If two people
who know the same summon at once, the lowest id wins.

- Someone who summons before hearing from anyone can't know what's going on. If nobody is
  presenting, that summons works. If it still stands a heartbeat after their first update arrives,
  it takes over from every presenter whom they don't hear, such as their own window from before a
  reload. Against one whom they do hear, either may win, and all machines come to agree. Two such
  summonses can end each other, if their makers can't hear each other. Summoning again, once the
  others have been heard, takes over.
- If a presenter's window dies and nobody takes over, those who heard it go on naming it until the
  timeout. Those who never heard it don't, so agreement may take until the timeout, or the next
  summons.
- A summons that lost a tie stands until the timeout if its window dies before hearing the winner.
  If the winner stops before then, listeners are taken to the dead window's view.

## Older windows
Older versions send no `chain`, and the oldest sends no `history` either. We read their updates, and
they read ours. A room with older windows in it goes without some things:
- A circle with an older window in it may stand, unless its lowest id hears everyone in it. Views
  can then zoom out without end.
- An older window doesn't pause, so a circle that never existed can end its following for good.
- One with no `history` only learns of a takeover by hearing the new presenter while they present.
  So it may never learn that its talk was taken over, and never agree with the rest on who's
  presenting.
- A server has to call `vet` to learn of a summons from a window with no `history`.
- An older window's summons on opening doesn't take over from an absent presenter that it outranks.

## What's proved
The claims are on the calls in tagalong.stet, in terms that terms.stet defines. Those that compare
two machines are in proved.stet. They're about calls that return, and none says that updates arrive.

Each rule goes by what a room has heard, which may be out of date or leave someone out. So it isn't
proved that following outlasts a lost connection, or that there's no circle across machines. Both
are only tested.

**Seeing what a leader sees**
- A frame's `leaders` are the whole chain, going by the newest updates: the person we follow, the
  person they follow, and so on. It only ends at someone who follows nobody who's here, or at whom a
  circle is broken.
- After a `resize`, we're only following if our leader is still here and no circle is broken at us.
- A settled follower's view contains the newest view heard from each of those leaders.
- It also contains what a settled leader in the middle of the chain really sees, if the follower has
  heard that leader's window size, and both have heard the same from everyone further up.
- `to_window` puts every point of a view inside the window, and a room's view fills its window at
  `zoom()`, both to within a thousandth of a pixel. A side of 4 × 10^15 units needn't fill it.
- An update has its sender's view, window, pointer and role, and a room that accepts it keeps them
  until it accepts a newer one or the timeout has passed.

**Lost connections**
- If a frame has us follow or wait for someone, then while nothing arrives and there's no input,
  each later one has us follow or wait for the same person, and for the same reason, however much
  time passes.
- For as long as we keep a leader, we wait when they aren't here. When they are, we follow them,
  unless we're paused over a circle that's broken at us.
- A frame only drops a leader that we chose if they've said goodbye, a summons takes us, or we're
  the lowest id in a circle whose members have all been heard since each of its links was.
- A frame only drops a leader who summoned us if we know that their summons is over, or another one
  takes us or wins.
- A wait only starts when our leader times out, and their goodbye ends it. No frame has us wait on a
  summons that we know was taken over, or that we've just heard has ended.
- Once we've dropped a leader, only `follow` or a standing summons takes us to them.
- A frame that's waiting or paused has no leaders, and one with no leaders doesn't move the view.

**Panning**
- A pan or a zoom ends following, waiting or a pause at once. After it, no frame or `next_update`
  moves our view or has us follow anyone, until we call `follow` or a new summons arrives.
- A pan, a zoom or a `follow` declines the last summons heard from each person, and no update undoes
  that. After any frame, `next_update` or `resize`, we aren't following by a declined summons.

**Circles**
- A frame lists everyone who's here, with no circle among them. Each person has the leader that they
  asked for, if that leader is here, except the lowest id in a circle. The order of the requests
  makes no difference.
- No frame has us follow as the lowest id in a circle, and `follow` never closes one. That goes by
  the newer of each person's own update and our leader's `chain`, so it covers people who aren't
  here.
- A follower's update has the newest links that they know of, and a room that accepts it keeps them.
  That it leaves none out is only tested.

**Late updates**
- Each update that a room sends, up to and including its goodbye, is numbered above those before it.
  After the goodbye, `next_update` never returns another.
- An update that's no newer than one already heard from its sender changes nothing, even if they've
  left. A newer one is always accepted, unless it's our own.

**Summonses**
- Of the people here whose summonses aren't known to be taken over, a frame names the one with the
  highest rank, and then the lowest id. So rooms that know of the same ones name the same presenter.
- After a frame, we're only presenting if it names us.
- If it names someone else, whose summons we haven't yet obeyed or declined, we're following them,
  unless `obeys_summons` is off. If we're following or waiting, and a presenter has timed out, that
  may be put off until the one who's now named is heard again.
- Once a room knows that a summons was taken over, it never forgets. No frame names a presenter for
  that summons, and after any frame, `next_update` or `resize`, that room isn't following by it.
- Summoning marks every summons in the room's history as taken over, and the new one stands and
  ranks above them, unless a faulty peer has used up the numbers. Every update has the whole
  history, and a room that accepts it learns all of it.
- If we're presenting by a summons that was made before hearing from anyone, then from a heartbeat
  after the first update, each frame has taken over from every known summons whose maker isn't here.
- For someone who may not present, `vet` returns an update that isn't presenting and has the trusted
  history, which it leaves alone. It passes anyone else's on as it is, and learns all of its
  history.

**Pointers and labels**
- From three send intervals after someone's newest update arrives, their pointer is drawn at the
  pixel for just the point that they sent. It isn't left out if that's in view, unless it has faded.
- In each frame, every label, of a pointer or a marker, is inside the window and apart from the
  others.

**Markers**
- Everyone outside our party is listed in exactly one marker, once, unless their pointer is drawn or
  their head's spot is in the window. Then they're in none, and nor is anyone else. Whoever is listed
  is in the same marker as their head, and each owner is a head.
- A marker is on the window's edge, on the same side of the center as its owner's spot, and within a
  thousandth of a pixel of the line between the two.
- From three send intervals after its owner's newest update arrives, a marker's `spot` is just the
  pointer that they sent, or their view's center if that pointer is hidden or has faded.

## What's only tested
- That a follower does settle, and that their view moves smoothly on the way.
- That `to_window` and `to_canvas` give the right place within the window, and how far a pan or a
  zoom moves the view.
- That pointers and spots move smoothly, and when pointers fade.
- That a spot which is outside the view isn't taken to be in the window.
- Which parties share a marker, the order of markers and of their ids, and their text.
- That a label has the size that `measure` gave, is near its pointer or marker, is only left out when
  there's no room, and stays put while nothing moves, and that markers' labels don't displace
  pointers'.
- That our own talk goes on until we end it or another summons wins.
- That a summons isn't counted as obeyed or declined before it is, and that it's only taken over when
  the rules in NOTES.md say so. That includes one that's made before hearing from anyone.
- Updates from older versions, that a silent person is dropped, when updates are sent, and the
  other times in `Options`.
- That others see someone who's waiting or paused as following nobody.
- That if everyone hears the person that they follow, no circle lasts and views come to rest.
- That a request outlasts cuts during which people follow and pan, if the requests never make a
  circle and nobody asks for the same leader twice.
- That a real circle does end a pause for good, that silence doesn't, and how old a link that's
  passed on is taken to be.
- That through the advised server, the room comes to a presenter who reloads, whatever others send.
- The size that the default `measure` gives.
- That after cuts in any direction, everyone follows just as they would have without them, if all had
  agreed beforehand and nobody does anything during the cuts.
- That machines come to know the same, and so agree, over a bad network.

Numbers are checked at run time as they come in. JSON with an empty window or a coordinate beyond
±10^15 fails to decode. If you pass a call such a number, a NaN or a zoom factor that isn't positive,
it panics.

## Speed
With every pointer moving in one window, bench/ measured 0.14 ms a frame for 100 people, and 8 ms for
1,000. The worst case, a single chain of 1,000 followers, took 31 ms. With all 1,000 alone outside
the window, and so in markers, a frame took under 1 ms.

An update grows by about 100 bytes of JSON for each window that has ever summoned in the room, with
UUIDs as ids. If all 1,000 people have, that's 100 KB, and a frame takes 11 ms, not counting JSON.
Updates never shrink while anyone stays in the room. A follower's also has about 130 bytes for each
person above them in their chain.
