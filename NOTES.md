# Notes

## Open questions
- Should one of two summonses that are made on opening win, if their makers can't hear each other?
  Each takes over from presenters who aren't heard, whatever their ids and ranks. So if both do that
  before either learns of it, both talks end, and someone has to summon again. For one to win, the
  other would have to hold back, which is an exception to that rule.

## Rules that must always hold
1. Once my view has settled, I see everything that the person I follow sees, whatever our windows.
   In a chain, I see all that everyone above me sees.
2. When I pan, I stop following at once, and nothing that I've already heard pulls me back.
3. Nobody follows in a circle, and machines that have heard the same updates break it at the same
   person. If everyone hears the person that they follow, no circle lasts, and views come to rest
   when nobody does anything.
4. A late or repeated update never replaces a newer one, and never brings back someone who left.
5. No label, of a pointer or a marker, covers another or is cut off by the window.
6. A pointer moves without jumping, and comes to rest exactly where its owner left it.
7. If I've heard from someone who knows of the current talk, and then I summon, the room comes to
   me, also through the server that the README advises.
8. A summons that has been taken over never moves the view of anyone who knows that it was.
9. Once updates flow again, everyone agrees on who is presenting. If a presenter has died whom some
   never heard, that may take until the timeout, or the next summons.
10. Nobody is lost or shown twice. Everyone outside my party is in exactly one marker, unless their
    pointer is drawn or their head's spot is in my window, and then they're in none.
11. A marker is on my window's edge, in the true direction of its owner's spot.
12. A lost connection alone never ends my following for good.
13. I'm never taken back to someone whose goodbye I've heard, or by a summons that I know is over.
14. Through that server, someone who may not present can't start or end a talk.

## Other rules
- Two windows are two people, even if they have the same user.
- A chain of wide and tall windows zooms out at each link.
- A follower goes by the newest view heard from the head of the chain, even while their own leader
  is heard to see something else.
- Following one of your own followers is refused. A circle only forms when the requests cross on the
  network or a wait or a pause ends. A request may be refused over a link that has already ended, in
  an update that we haven't yet heard.
- To find a circle, I go by the newer of each person's own update and what my leader passes on of
  them. What anyone else passes on doesn't count.
- A change in who follows whom above me is sent on at once, as a change of my own role is.
- If your leader leaves, your view stays where it is.
- Moving my own view, or stopping following, ends a wait or a pause.
- A circle that a wait's end closes is broken at its lowest id.
- A summons that had lost takes a timed-out presenter's audience only once its maker is heard again.
- Someone who was summoned and is waiting goes with another summons that stands, unless they had
  declined it. One that they had declined doesn't end their wait.
- A summons takes people along without asking, unless the app turns that off.
- A summons stands until the presenter stops, follows someone, leaves or is taken over from, and
  latecomers obey it too. While its maker has timed out, it's set aside.
- Each summons pulls a person once. Summoning again brings back those who panned away.
- A pan, or a choice of leader, declines every summons that has been heard from its maker, even if
  they've since timed out. It doesn't decline one that's only known of through someone else.
- A window knows of a summons once it has made it, heard it, or heard an update that someone sent
  while knowing of it.
- A summons takes over from every summons that its maker knew of, whatever the ids, and whether or
  not the earlier presenter can still be heard.
- A summons that was taken over is over for good, also after the newer one ends. If its maker was
  only cut off, they stop presenting once they hear from the others again. They may summon anew.
- A summons ranks one above the highest that its maker knew of. Between two whose makers didn't know
  of each other's, the higher rank wins, and then the lowest id. So if they knew of the same earlier
  ones, the lowest id wins.
- A summons that lost a tie stands until the timeout if its window dies before hearing the winner.
- A summons that's made before hearing from anyone competes in that way with presenters who are then
  heard. From a heartbeat after the first update arrives, it takes over from those who aren't,
  whatever their ids and ranks.
- A summons from an older version, which doesn't say what its maker knew of, takes over from those
  of lower rank that are known when it's first heard.
- When a presentation ends, those who were summoned are let go, and those who chose to follow aren't.
  If another summons still stands, the summoned go with that one, unless they had declined it.
- Resizing the window keeps the center and the zoom of someone who isn't following.
- A pointer stays at its point on the canvas when its owner's view moves, until they move it.
- A pointer that's outside the window isn't returned. One that's within a thousandth of a pixel of
  it is drawn on the edge.
- A hidden pointer vanishes at once, and appears in place when it comes back.
- A pointer fades after 5 idle seconds, over 1 second, even if it's the presenter's.
- Lower ids get the better places for labels. A label goes in the column to the right or the left of
  its pointer, and is left out if both are full or it's larger than the window.
- A spot at a view's center is smoothed as a pointer is. A spot only jumps when it changes between
  a pointer and a center.
- A spot is in my window just when a pointer there would be drawn.
- Markers move no view. Someone who leaves or times out is in none from that frame on.
- A marker's label is placed as a pointer's is, after all of those and in the markers' order. It
  never changes where a pointer's goes, and stays put while nothing moves.
- Panning stops at ±10^15, and zooming at views of 10^-15 and 4 × 10^15 units, to keep the
  arithmetic finite.
- A room remembers the id and the last sequence number of everyone that it has ever heard.
