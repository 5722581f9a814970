# Notes

## Open questions
- **Is a summons that lost a tie over for good?** Only once its maker hears the winner, and stops.
  If their window dies first and the winner then stops, it stands until the timeout, and listeners
  who heard it are taken to the dead window's view. They could be let go instead, but so would those
  of a live presenter who never heard the winner.
- **Does rule 9 cover a dead presenter whom only some have heard?** We take it not to until the
  timeout. Those who heard the window name it, and a newcomer, who can't, doesn't. A newcomer who
  summons after hearing only from another names herself, while the room may stay with the dead
  window until she summons again. She could take over after a heartbeat, but then the lowest id
  would lose a tie whenever it was slow to be heard.
- **What should a follower see while they or their leader can't hear the head of the chain?** They
  go by the newest view that they heard from the head, which may be nowhere near their leader's, for
  up to the timeout. Their view is then at rest, but isn't called settled. They could go by their own
  leader instead, which adds a delay at each link, or zoom out to show both.

## Rules that must always hold
1. Once my view has settled, I see everything that the person I follow sees, whatever our windows.
   In a chain, I see all that everyone above me sees.
2. When I pan, I stop following at once, and nothing that I've already heard pulls me back.
3. Nobody follows in a circle, and machines that have heard the same updates break it at the same
   person.
4. A late or repeated update never replaces a newer one, and never brings back someone who left.
5. A name label never covers another, and is never cut off by the window.
6. A pointer moves without jumping, and comes to rest exactly where its owner left it.
7. If I've heard from someone who knows of the current talk, and then I summon, the room comes to
   me.
8. A summons that has been taken over never moves the view of anyone who knows that it was.
9. Once updates flow again, everyone agrees on who is presenting.

## Other rules
- Two windows are two people, even if they have the same user.
- A chain of wide and tall windows zooms out at each link.
- Following one of your own followers is refused. A circle only forms when the requests cross on the
  network, and then the person that it's broken at has to ask again to follow. That's so even if one
  of its links had already ended, in an update that they hadn't yet heard.
- If your leader leaves or times out, your view stays where it is, and doesn't resume if they return.
- A summons takes people along without asking, unless the app turns that off.
- A summons stands until the presenter stops, follows someone, goes or is taken over from, and
  latecomers obey it too.
- Each summons pulls a person once. Summoning again brings back those who panned away.
- A pan, or a choice of leader, declines every summons that has been heard from its maker, even if
  they've since timed out. It doesn't decline one that's only known of through someone else.
- A window knows of a summons once it has made it, heard it, or heard an update that someone sent
  while knowing of it.
- A summons takes over from every summons that its maker knew of, whatever the ids, and whether or
  not the earlier presenter can still be heard.
- A summons that was taken over is over for good, also after the newer one ends. If its maker was
  only cut off, they stop presenting once they hear from the others again. They may summon anew.
- A summons ranks one above the highest that its maker knew of. Between two whose makers didn't know
  of each other's, the higher rank wins, and then the lowest id. So if they knew of the same earlier
  ones, the lowest id wins.
- A summons that's made before hearing from anyone competes in that way with presenters who are then
  heard. From a heartbeat after the first update arrives, it takes over from those who aren't.
- A summons from an older version, which doesn't say what its maker knew of, takes over from those
  of lower rank that are known when it's first heard.
- When a presentation ends, those who were summoned are let go, and those who chose to follow aren't.
  If another summons still stands, the summoned go with that one, unless they had declined it.
- Resizing the window keeps the center and the zoom of someone who isn't following.
- A pointer stays at its point on the canvas when its owner's view moves, until they move it.
- A pointer that's outside the window isn't returned. One that's within a thousandth of a pixel of
  it is drawn on the edge.
- A hidden pointer vanishes at once, and appears in place when it comes back.
- A pointer fades after 5 idle seconds, over 1 second, even if it's the presenter's.
- Lower ids get the better places for labels. A label goes in the column to the right or the left of
  its pointer, and is left out if both are full or it's larger than the window.
- Panning stops at ±10^15, and zooming at views of 10^-15 and 4 × 10^15 units, to keep the
  arithmetic finite.
- A room remembers the id and the last sequence number of everyone that it has ever heard.
