# Reviews

The four bugs below have since been fixed, and the questions settled. README.md says what holds now.

## 2027-01-09, at aca769b

Tried through callers that aren't committed, with updates sent as JSON:
- 6,000 random rooms of four, in which people act while one of them is cut off, each compared with
  the same room uncut. All came to agree and to see their leader's view. Two hit bug 1.
- Cuts between just two people, rival summonses across a cut, and a lost goodbye.
- 3,000 runs of extreme pans, zooms and window sizes with a follower, odd ids and names, clocks that
  are negative or years apart, and 10,000 pointers at one spot (34 ms a frame). Nothing went wrong.
- The README's example, the demo and the benchmark, which do as it says.

Below, every window is 1600 by 900 unless it says otherwise, has the default options, and starts
centered on (800, 450). Every 20 ms, due updates are exchanged and frames are read.

### Bug 1: a short lost connection ends following for good, over a circle that never existed
**Input.** At 1 s ann follows cy, and cy follows bo. ann is cut off from 2 s to 5.2 s, and does
nothing more. At 3 s cy pans 1000 to the right, and so stops following. At 3.5 s bo follows ann.

**Right answer.** ann goes on following cy, and settles at (1800, 450), as she does with no cut. The
ticket and rule 12 in NOTES.md say that a lost connection alone never ends following for good. At no
moment did the three requests make a circle, and bo had heard that cy's was over.

**What it did.** At 8.2 s ann has no leaders, waits for nobody, and is still at (800, 450). She's
the same at 62 s. With the cut ending at each 100 ms from 4 s to 30 s, she lost cy in 234 of 260
runs. NOTES.md allows for a link that "had already ended" where requests cross or a wait ends, but
here nobody waits, and ann's request had stood since before the cut.

### Bug 2: a circle is never broken if two of its members can't hear each other
**Input.** ann, bo, cy and di all hear one another, except that every update between ann and cy is
lost, as when one link of a peer-to-peer room fails. bo's window is 400 by 800. bo follows cy at 1 s,
cy follows di at 2 s, di follows ann at 3 s, and ann follows bo at 5 s. Nobody pans or zooms.

**Right answer.** ann's request is refused, or the circle is broken at her, and her view stays 1600
wide. SPEC.md rules out circular following, and has a circle broken the same way on every machine.
Rule 3 says so too, and NOTES.md says that one only forms when requests cross or a wait ends.

**What it did.** At 120 s ann's leaders are still [bo], while bo's are [cy, di, ann]. All four views
zoom out by themselves: ann's is 109,066 wide at 6 s, 7 × 10^8 at 8 s, and 4 × 10^15 at 15 s, where
all are called settled. They stay that wide after the link is back. Three people are enough if only
cy's updates to ann are lost: bo follows cy, cy follows ann, and then ann follows bo.

### For the owner to decide
These follow from rules that are written down, but could hurt a user. Each was seen.
- **A summons that lost can leave a follower out of the talk that won.** At 1 s ann summons, and bo
  is cut off before he hears it. He summons at 1.5 s, cy chooses to follow ann at 2 s, and ann is cut
  off at 3 s. Both cuts end at 40.2 s. At 60 s ann is presenting and bo follows her, but cy follows
  nobody and waits for nobody. If ann isn't cut off, cy goes on following her. The third open
  question in NOTES.md lets bo's summons end the wait, but doesn't mention this result. Should cy
  get ann back, as rule 12 suggests?
- **A lost goodbye means waiting for ever, even for a talk that others know is over.** ann summons at
  1 s, and bo is cut off from 2 s to 7 s. She stops at 4 s and leaves at 5 s, and cy hears both. At
  10 minutes bo is still waiting for ann, though he hears cy every second. Is that wanted?
- **The default `measure` is too narrow for wide characters,** as a comment on it says. A name of
  eight Chinese characters gets 76 pixels, and takes 104 at 13 pixels each, so its text can cover
  another label. Should the default allow for them?

## 2027-01-09, second review, at 194e521

The code is as it was, so bugs 1 and 2 are still open. This review looked at windows that open and
close, at older versions and at the options, through callers that aren't committed:
- Reloads and newcomers in the middle of a talk, with lower and higher ids, and a server that does as
  the README advises. These gave bugs 3 and 4.
- 4,000 random rooms in which people join, leave, die, summon, follow and pan, with delays of up to
  400 ms, and in half of them a fifth of updates lost. All came to agree and to settle. One person
  lost a chosen leader, to a summons that they first heard after choosing, as NOTES.md allows.
- Rooms shared with the real older version (85d3c67), over JSON. Each reads the other's updates, and
  chains, summonses and a newer window's waits work across the two.
- A steady pointer and view at 30, 60 and 144 frames a second, with jitter and loss. Neither went
  backward or above 2.5 times its true speed. Options as short as 1 µs or as long as for ever work.

The windows and the exchanges are as in the review above.

### Bug 3: a summons on opening fails to take over from an absent presenter with a higher id
**Input.** bo and cy are here. bo summons at 1 s, and is cut off from 2 s to 120 s. At 40 s ann
opens, pans 1000 to the right, and summons before hearing from anyone. She hears cy, who follows her,
and she stops presenting at 100 s.

**Right answer.** At 125 s nobody is presenting, and ann is still at (1800, 450). NOTES.md says that
from a heartbeat after the first update arrives, such a summons takes over from presenters who aren't
heard, and that one that was taken over is over for good. That's what happens if ann's id is zed.

**What it did.** bo's talk comes back. At 125 s all three name him as presenter, and ann has been
taken to (800, 450). cy, who was his audience, isn't following him.

**It happens on a reload too.** ann-5, bo and cy are here. ann-5 summons at 1 s, and her window dies
at 5 s. At 7 s she opens ann-2, pans 1000 to the right and summons at once, and she stops at 20 s. At
22 s bo and cy have been dragged back to the dead window's (800, 450), and at 10 minutes both are
still waiting for ann-5. If the new id is ann-8, they're let go at (1800, 450). With random ids, that's
a coin toss whenever the talk was the room's first. The README's limit on a lost tie would allow the
drag, but the rule in NOTES.md doesn't, and neither mentions the endless wait.

### Bug 4: with the server that the README advises, a presenter who reloads can't get the room back
**Input.** Only ann may present, so the server empties the `history` of bo's and cy's updates, as the
README says to. ann-1 summons at 0.5 s, and her window dies at 2 s. She opens ann-2 at 5 s, and hears
bo and cy. At 7 s she pans 1000 to the right and summons, and at 20 s she stops.

**Right answer.** At 8 s bo and cy follow ann-2, at (1800, 450), and at 20 s they're let go there.
Rule 7 says that the room comes to someone who summons after hearing from people who know of the
talk. This is case 1 of the ticket "A presenter whose window has died keeps hold of the room", and it
comes out right if the server leaves `history` alone. The README doesn't say that its advice has a
cost.

**What it did.** At 8 s ann-2's frame says that she's presenting, while bo and cy name ann-1 and follow
it at (800, 450). They miss her talk, and at 60 s are waiting for ann-1. If her new id is lower, they
do come, but when she stops they're dragged back to the dead window's view, and then wait for it.

### For the owner to decide
Each was seen, and is allowed by something that's written down.
- **An older window can go on presenting for good after it was taken over.** bo and di run the older
  version. bo is presenting, and is cut off from 43 s to 47 s. ann, on this version, summons at 43 s
  and stops at 45 s. di is taken back to bo, and at 200 s those two still name him as presenter, while
  the newer windows name nobody. The README gives the cause. Should it say that they never agree?
- **Updates only grow, for as long as anyone stays in the room.** After 700 windows have each summoned
  and said goodbye, every heartbeat is 67 KB, and after 3,000 it's 290 KB, with one person left. A
  newcomer takes all of it on. The README gives the rate, but a canvas that's never empty would pass
  a limit of 64 KB on a message. Should old summonses be dropped?
- **The order of two updates decides whether someone who's waiting joins a talk.** ann and cy can't
  hear each other. cy summons at 1 s and ann at 1.02 s, so bo goes with cy and then with ann. He's
  cut off from 2 s to 40 s. If her goodbye then reaches him before cy's heartbeat, he follows nobody
  while cy presents. In the other order he follows cy. NOTES.md has the summoned go with a summons
  that still stands, but also has each one pull a person once. Which should win?
