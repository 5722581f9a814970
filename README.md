# tagalong
This Stet package is for apps in which several people share a canvas. It shows each person where the
others are pointing, and lets them follow one another's view, even in windows of different sizes.
Anyone can present, which brings the others along to their view.

Each open window has a `Room`. You give it the user's input, the time, and the *updates* that other
people's rooms send. It gives you back a *frame*, which says what to draw, and updates of its own to
send. The package has no network, clock or screen. Updates may be late, repeated, out of order or
lost, and machines' clocks needn't agree.

Most rules about what one room does with what it has heard are proved. Smooth movement, and that
rooms come to agree over a bad network, are only tested.
[The last section](#whats-proved-and-whats-only-tested) goes through each rule.

## An example
Add the package to a program with `stet add DIR team/tagalong`, where DIR is this folder. In this
program Ann presents on a laptop, and Bo follows her on a phone.

```stet
import json
import team/tagalong { Point, Room, Update, View, Window }

fn main() {
  slide = View { center: Point { x: 0.0, y: 0.0 }, width: 1600.0, height: 900.0 }

  // Each machine has a room. An id names one open window, so make a new one on every start.
  var ann = Room.new("ann-7f3a", "Ann", Window { width: 1600, height: 900 }, slide)
  var bo = Room.new("bo-91c2", "Bo", Window { width: 400, height: 800 }, slide)

  // Ann moves her view, points at its middle, and has everyone follow her.
  ann.pan(300.0, 0.0)
  ann.point_at(800.0, 450.0, 0s)
  ann.summon()

  // On each frame, send any update that's due, take in those that have arrived, and draw.
  for ms in 0..=500 by 20 {
    now = ms * 1ms
    if ann.next_update(now) is some(update) {
      message = json.encode(update)
      bo.receive(json.decode<Update>(message), now)
    }

    frame = bo.frame(now)
    if ms < 500 { continue }
    Console.print("Bo follows {frame.leaders.join(", ")} at a zoom of {frame.camera.zoom()}")
    for pointer in frame.pointers {
      Console.print("{pointer.name} points at {pointer.at.x}, {pointer.at.y}")
    }
  }

  // Bo pans away, and a marker on his window's edge shows the way back.
  bo.pan(0.0, 1000.0)
  for marker in bo.frame(500ms).markers {
    Console.print("The marker for {marker.text} is at {marker.at.x}, {marker.at.y}")
  }
}
```
It prints:

    Bo follows ann-7f3a at a zoom of 0.25
    Ann points at 200, 400
    The marker for Ann is at 200, 0

demo/ is a longer example, which prints an SVG of three people's windows. To see it, run
`stet build demo/main.stet -o tmp/demo && tmp/demo > tmp/demo.svg`.

## A room's calls
Make a room with `Room.new(id, name, window, view)`. An id names one open window, so two windows are
two people, even if they have the same user. Each `now` is a Duration since any fixed start, on a
clock that doesn't jump. Positions are in the window's pixels.

| Call | What it does |
|-|-|
| `receive(update, now)` | It takes in an update, and returns false if that's late, repeated or our own. |
| `next_update(now)` | It returns an update to send to everyone, if one is due. |
| `frame(now, measure)` | It returns what to draw. |
| `point_at(x, y, now)`, `hide_pointer()` | They move or hide our pointer. |
| `pan(right, down)`, `zoom(factor, x, y)`, `look_at(view)` | They move our view, and stop us following. |
| `resize(window)` | It changes the window's size, and doesn't stop us following. `Window.of(width, height)` is none for a minimized window, so skip that. |
| `follow(id)`, `stop_following()` | They start and stop following someone. `follow` can fail with `:not_here` or `:would_make_circle`. |
| `summon()`, `stop_presenting()` | They have everyone follow us, and let them go again. |
| `leave(now)` | It returns our *goodbye*, which is the last update to send. `next_update` returns none from then on, so coming back takes a new room. |

An update is due at least once a second, even if nothing has changed. That interval is the
*heartbeat*. Someone who isn't heard for 30 seconds *times out*, and is no longer here until they're
heard again. So keep calling `next_update` from a timer while nothing is drawn. `Room.new` also
takes `Options` (options.stet), which set those times, how often to send while something moves (the
*send interval*), and when pointers fade.

Numbers are checked at run time as they come in. JSON with an empty window or a coordinate beyond
±10^15 fails to decode. If you pass a call such a number, a NaN or a zoom factor that isn't
positive, it panics.

## Drawing a frame
| Field | What it has |
|-|-|
| `camera` | Our `view`, with `zoom()`, `to_window(point)` and `to_canvas(x, y)`. |
| `pointers` | The others' pointers, smoothed, each with a place for its name label. |
| `markers` | Points on the window's edge, toward the people who are outside it. |
| `people` | Everyone who's here, with the person that each follows. |
| `leaders` | The person that we follow, the person that they follow, and so on. |
| `is_settled` | Whether our view has arrived at our leader's. |
| `presenter` | The person who is presenting, if anyone is. |
| `waiting_for` | Our leader, if they've timed out (see [Lost connections](#lost-connections)). |

`measure` gives the size of the label for a name or a marker's text. Leave it out only if you draw
in a 13-pixel monospace font. The default gives 8 pixels for each column that the text takes in a
terminal, plus 12.

## Following
The person that we follow is our *leader*. Our view travels to theirs, and once it has *settled*, we
see all that they see. If they leave, our view stays where it is.

Our leader may follow someone too. That makes a *chain*, whose *head* is the one who follows nobody.
Our view goes straight to the head's, and isn't settled until everyone in between has been heard to
get there too. We go by the newest view that we've heard from the head. So while we or our leader
can't hear the head, the two of us may see different places, for up to the timeout.

We can't follow one of our own followers, since that would make a *circle*.

## Presenting
Calling `summon` makes a *summons*, and starts a *talk*. Everyone follows the presenter without
being asked, including those who arrive later. An app that would rather ask first can turn off
`obeys_summons` in the options. Someone who pans away has *declined* the summons, and stays away
until the next one. When the talk ends, those who were summoned are let go, and those who chose to
follow the presenter carry on.

A summons *takes over* for good from every one that its maker knew of, even if that presenter's
window has died. Each update's `history` passes on the summonses that its sender knows of. A summons
*ranks* one above the highest that its maker knew of. If neither of two makers knew of the other's,
the higher rank wins, and then the lowest id. So if two people who know the same summon at once, the
lowest id wins.

Presenting has these limits:
- Someone who summons *on opening*, before hearing from anyone, can't know what's going on. If
  nobody is presenting, that summons works. If it still stands a heartbeat after their first update
  arrives, it takes over from every presenter whom they don't hear, such as their own window from
  before a reload, whatever the ids and ranks. Against one whom they do hear, either may win, and
  all machines come to agree.
- Two summonses on opening can end each other, if their makers can't hear each other. Summoning
  again, once the others have been heard, takes over.
- If a presenter's window dies and nobody takes over, those who heard it go on naming it until the
  timeout. Those who never heard it don't, so agreement may take until the timeout, or the next
  summons.
- A summons that lost a tie stands until the timeout if its window dies before hearing the winner.
  If the winner stops before then, listeners are taken to the dead window's view.

## Markers
A person's *spot* is their pointer, or the center of their view if that pointer is hidden or has
wholly faded. A *party* is the head of a chain and everyone who follows them, and may be one person.
Each party but our own gets a marker while its head's spot is outside our window.

The presenter's party goes first, and then the rest by their head's id. Each joins the first marker
that's less than 24 pixels from its place, or else makes its own, and its head is then the *owner*.
Markers are returned in the order that they're made, and don't fade.

| Field | What it is |
|-|-|
| `at` | The pixel where the line from the window's center to the owner's spot crosses the edge. |
| `spot` | The owner's spot, on the canvas. |
| `ids` | The owner, and then the other members in order, except those whose pointers are drawn. |
| `text` | The owner's name, with how many others are listed, as in "Ann +3". |
| `label` | Where to draw the text, or none if there's no room. Pointers' labels have first pick. |

## Your server
A room believes what it's told, so have your server drop an update unless its `from` is its sender.

If only some people may present, keep a `History` for each room, which starts empty. In place of
each update, including a goodbye, pass on `tagalong.vet(update, may_present, edit trusted)`, where
`trusted` is that history. Nobody else can then start or end a talk, and a presenter's new window
still learns of her dead one's talk from the audience. A server in another language does as `vet`
does:
- If the sender may present, pass the update on as it is, and merge its `history` into the room's.
  For each id, keep the entry with the higher `serial`, or in a tie, one that `is_taken_over`.
- Otherwise, replace its `history` with the room's, and change a `role` of `presenting` to `free`.

Don't just empty the others' `history`, or a presenter who reloads can't get the room back. For the
same reason, keep the room's history through a restart of the server.

## Lost connections
When our leader times out, we *wait* for them, however long it takes. Our view stays where it is,
and we follow nobody, which is what the others see too. Each frame's `waiting_for` has their id.
They aren't in `people` by then, so to say "Waiting for Ann", keep the name from an earlier frame.
In a chain, we only wait for the person that we follow directly.

From the first frame after they're heard again, we follow them, and our view travels to theirs. If
we had chosen them, we carry on after their talk ends. If their summons took us, we're let go then.

A wait is over for good when:
- Their goodbye arrives. A goodbye never starts one.
- Their summons took us, and we learn that it has ended or been taken over.
- We follow someone else, by choice or by a summons, or start to present.
- We pan, zoom, `look_at` or `stop_following`. Pointing and resizing don't end it.

When a presenter times out, a summons that had lost to theirs doesn't take anyone who's following or
waiting until its maker is heard again, since it may be our own connection that's lost.

Waiting has these limits:
- Once such a summons has taken a presenter's audience, they may not get that presenter back.
- If a goodbye is lost, the wait may go on until we end it ourselves.
- The order of a goodbye and a heartbeat can decide whether someone who's waiting joins another
  talk.

## Circles
A circle only forms when requests cross on the network, or when someone follows again after a wait
or a pause (see below). Its member with the lowest id then stops following, which *breaks* it.

Each follower's update has a `chain`, which passes on the *links* above them, or who follows whom.
We go by the newer of each person's own update and what our leader passes on, and ignore what anyone
else does. So as long as each member of a circle hears the person that they follow, the request that
would close it is refused, or it's broken. A frame's `people` and `leaders` still only have those
whom we hear ourselves.

A circle that we see may not be real, if we missed the end of one of its links. So at first its
lowest id only *pauses*. That's like a wait, and the same things end it for good, but `waiting_for`
is none. If the circle turns out to be open, they follow again. Once everyone in it has been heard
since the update that closed it, first hand or through their leader, it counts as real, and they
have to ask again. That usually takes less than a heartbeat. The rule has these limits:
- If a real circle opens before then, its lowest id follows again without asking.
- An update counts as of when it arrives. So one that was held up on the way can confirm a circle
  that never existed. So can a link that ended and was made again, with neither heard.
- A frame goes by the last link that we heard from each person, until they time out. So if we stop
  hearing someone, a pause may last that long, and views may take that long to come to rest.

## Older windows
Older versions send no `chain`, and the oldest sends no `history` either. We read their updates, and
they read ours. Markers point to people on older versions too. But a room with older windows in it
goes without some things:
- A circle with an older window in it may stand, unless its lowest id hears everyone in it. Views
  can then zoom out without end.
- An older window doesn't pause, so a circle that never existed can end its following for good.
- One with no `history` only learns of a takeover by hearing the new presenter while they present.
  So it may never learn that its talk was taken over, and never agree with the rest on who's
  presenting.
- A server has to call `vet` to learn of a summons from a window with no `history`.
- An older window's summons on opening doesn't take over from an absent presenter that it outranks.

## Speed
With every pointer moving in one window, bench/ measured 0.14 ms a frame for 100 people, and 8 ms
for 1,000. The worst case, a single chain of 1,000 followers, took 31 ms. With all 1,000 alone
outside the window, and so in markers, a frame took under 1 ms.

An update grows by about 100 bytes of JSON for each window that has ever summoned in the room, with
UUIDs as ids. If all 1,000 people have, that's 100 KB, and a frame takes 11 ms, not counting JSON.
Updates never shrink while anyone stays in the room. A follower's also has about 130 bytes for each
person above them in their chain.

## What's proved, and what's only tested
The proofs are of the claims in tagalong.stet, room.stet and server.stet, and of those in
proved.stet, which compare two rooms or two calls. They're about calls that return. Each goes by
what a room has heard, which may be out of date or leave someone out, and none says that updates
arrive.

**A settled follower sees all that their leader sees.**
- *Proved:* A frame's `leaders` are our whole chain, and a settled view contains the newest view
  heard from each of them. It also contains what a settled leader in mid-chain really sees, if we've
  heard their window's size, and both of us have heard the same from everyone further up. A view
  fills its window, and `to_window` puts all of it inside, both to a thousandth of a pixel. A side
  of 4 × 10^15 units needn't fill it.
- *Only tested:* A follower does settle, and moves smoothly on the way. `to_window` and `to_canvas`
  give the right place within the window.

**Panning ends following at once.**
- *Proved:* A pan or a zoom ends following, a wait or a pause. After it, no frame or `next_update`
  moves our view or has us follow anyone, until we call `follow` or a new summons arrives.
- *Only tested:* A pan or a zoom moves the view by the right amount.

**A late update never replaces a newer one.**
- *Proved:* An update has its sender's view, window, pointer and role, and a higher number than the
  last. `next_update` returns none after a goodbye. One that's no newer than another heard from its
  sender changes nothing, even if they've left. A newer one from someone else is kept until the
  next, or the timeout.
- *Only tested:* Updates are sent on time, a silent person is dropped, and the other times in
  `Options` have their effects. We and older windows read each other's update formats.

**Pointers rest where they were left, and no label covers another.**
- *Proved:* From three send intervals after someone's newest update arrives, their pointer is drawn
  at just the point that they sent. It isn't left out if that's in view, unless it has faded. Every
  label, of a pointer or a marker, is inside the window and apart from the others.
- *Only tested:* Pointers move smoothly and fade on time. A label has the size that `measure` gave,
  is near its pointer or marker, is only left out when there's no room, and stays put while nothing
  moves. Markers' labels don't displace pointers'. The default `measure` gives the size that it
  should.

**Markers show everyone else once, in the right direction.**
- *Proved:* The markers list just those outside our party whose pointer isn't drawn and whose head's
  spot is outside the window, once each and with their head. A marker is on the window's edge,
  toward its `spot`, to a thousandth of a pixel. From three send intervals after its owner's newest
  update arrives, that spot is just the pointer or the center that they sent.
- *Only tested:* Spots move smoothly, and one that's outside the view isn't taken to be in the
  window. The right parties share a marker, in the right order and with the right text.

**The room goes with one presenter.**
- *Proved:* Of those here whose summonses aren't known to be taken over, a frame names the one with
  the highest rank, and then the lowest id, so rooms that know of the same ones agree. We're then
  only presenting if it names us. We follow anyone else that it names, unless we've already obeyed
  or declined that summons, `obeys_summons` is off, or it's put off because another presenter timed
  out. No frame has us follow by a summons that we've declined.
- *Only tested:* Rooms come to know the same, and so agree, over a bad network. Our own talk goes on
  until we end it or another summons wins. A summons isn't counted as obeyed or declined before it
  is.

**A takeover is for good.**
- *Proved:* A new summons takes over from all in our history and outranks them, unless a faulty peer
  has used up the numbers. If one on opening still stands a heartbeat after the first update, it
  takes over from all whose makers aren't here. Each update has the whole history, and a room that
  accepts it learns all of it. A room never forgets a takeover, and no frame names or obeys a
  summons that it knows was taken over.
- *Only tested:* A summons is only taken over when the rules say so.

**Through a server, only those who may present can start or end a talk.**
- *Proved:* For anyone else, `vet` returns an update that isn't presenting and has the trusted
  history, which it leaves alone. It passes a presenter's update on as it is, and learns all of its
  history.
- *Only tested:* The room comes to a presenter who reloads, whatever others send.

**A lost connection alone never ends following.**
- *Proved:* While nothing arrives and there's no input, we go on following or waiting for the same
  person. A wait only starts when our leader times out, and doesn't move our view. Their goodbye
  ends it, and so does learning that the summons which took us is over. A frame only drops a leader
  that we chose if they've said goodbye, a summons takes us, or a circle counts as real. It only
  drops one who summoned us if we know that summons is over, or another takes us or wins. Only
  `follow` or a standing summons takes us back.
- *Only tested:* Following outlasts cuts in any direction, if all had agreed beforehand and nobody
  acts meanwhile. It also outlasts cuts in which people follow and pan, if the requests never make a
  circle and nobody asks for the same leader twice. Others see someone who's waiting or paused as
  following nobody.

**Nobody follows in a circle.**
- *Proved:* A frame lists everyone who's here, with no circle among them. Each has the leader that
  they asked for, if that leader is here, except the lowest id in a circle, whatever the order of
  the requests. `follow` never closes a circle, and no frame has us follow as the lowest id in one,
  even through people whom only our leader tells us of. We only pause over a circle that's broken at
  us. The links that we send are the newest that we know of.
- *Only tested:* If everyone hears their leader, no circle lasts across machines, and views come to
  rest. A real circle ends a pause for good, and silence doesn't. A `chain` leaves out no link, and
  gives each one's age.
