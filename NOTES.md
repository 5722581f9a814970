# Notes

## Rules that must always hold
1. Once my view has settled, I see everything that the person I follow sees, whatever our windows.
   In a chain, I see all that everyone above me sees.
2. When I pan, I stop following at once, and nothing that I've already heard pulls me back.
3. Nobody follows in a circle, and machines that have heard the same updates break it at the same
   person. If everyone hears the person that they follow, no circle lasts, and views come to rest
   when nobody does anything.
4. A late or repeated update never replaces a newer one, and never brings back someone who left.
5. No label, of a pointer or a marker, covers another or is cut off by the window.
6. A pointer moves without jumping, and comes to rest exactly where its owner left it.
7. If I've heard from someone who knows of the current talk, and then I summon, the room comes to
   me, also through the server that the README advises.
8. A summons that I know to have ended, or to have been taken over, never moves my view.
9. Once updates flow again, everyone agrees on who is presenting. If a presenter has died whom some
   never heard, that may take until the timeout, or the next summons.
10. Nobody is lost or shown twice. Everyone outside my party is in exactly one marker, unless their
    pointer is drawn or their head's spot is in my window, and then they're in none.
11. A marker is on my window's edge, in the true direction of its owner's spot.
12. A lost connection alone never ends my following for good.
13. I'm never taken back to someone whose goodbye I've heard.
14. Through that server, someone who may not present can't start or end a talk.

## Other rules
These are the ones that neither SPEC.md nor README.md gives.

### Views and following
- Resizing the window keeps the center and the zoom of someone who isn't following.
- A chain of wide and tall windows zooms out at each link.
- Panning stops at ±10^15, and zooming at views of 10^-15 and 4 × 10^15 units, to keep the
  arithmetic finite.
- A change in my role, or in who follows whom above me, is sent at once.
- A request may be refused over a link that has already ended, in an update that I haven't yet
  heard.
- A room remembers the id and the last sequence number of everyone that it has ever heard.

### Summonses
- A summons stands until its maker stops, follows someone, leaves or is taken over from. While its
  maker has timed out, it's set aside.
- A window knows of a summons once it has made it, heard it, or heard an update that someone sent
  while knowing of it.
- A summons from an older version, which doesn't say what its maker knew of, takes over from those
  of lower rank that are known when it's first heard.
- A presenter who was taken over from while cut off stops presenting on hearing from the others
  again, and may summon anew.
- Each summons pulls a person once. But someone who was summoned, and whose talk ends or who is
  waiting, goes with another summons that stands. One that they had declined neither takes them nor
  ends their wait.
- A pan, or a choice of leader, declines every summons that has been heard from its maker, even if
  they've since timed out. It doesn't decline one that's only known of through someone else.

### Pointers, markers and labels
- A pointer stays at its point on the canvas when its owner's view moves, until they move it.
- A pointer that's outside the window isn't returned. One that's within a thousandth of a pixel of
  it is drawn on the edge. A spot is in my window just when a pointer there would be drawn.
- A hidden pointer vanishes at once, and appears in place when it comes back.
- A pointer fades after 5 idle seconds, over 1 second, even if it's the presenter's.
- A spot at a view's center is smoothed as a pointer is. A spot only jumps when it changes between
  a pointer and a center.
- Someone who leaves or times out is in no marker from that frame on.
- Labels get their places in turn: pointers' by id, and then markers' in the markers' order. Each
  goes in the column to the right or the left of its pointer or marker, and is left out if both are
  full or it's larger than the window.
