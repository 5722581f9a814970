# Reviews

## 2027-01-09, at aca769b

Tried through callers that aren't committed, with updates sent as JSON:
- 6,000 random rooms of four, in which people act while one of them is cut off, each compared with
  the same room uncut. All came to agree and to see their leader's view. Two hit bug 1.
- Cuts between just two people, rival summonses across a cut, and a lost goodbye.
- 3,000 runs of extreme pans, zooms and window sizes with a follower, odd ids and names, clocks that
  are negative or years apart, and 10,000 pointers at one spot (34 ms a frame). Nothing went wrong.
- The README's example, the demo and the benchmark, which do as it says.

Below, every window is 1600 by 900 unless it says otherwise, has the default options, and starts
centered on (800, 450). Every 20 ms, due updates are exchanged and frames are read.

### Bug 1: a short lost connection ends following for good, over a circle that never existed
**Input.** At 1 s ann follows cy, and cy follows bo. ann is cut off from 2 s to 5.2 s, and does
nothing more. At 3 s cy pans 1000 to the right, and so stops following. At 3.5 s bo follows ann.

**Right answer.** ann goes on following cy, and settles at (1800, 450), as she does with no cut. The
ticket and rule 12 in NOTES.md say that a lost connection alone never ends following for good. At no
moment did the three requests make a circle, and bo had heard that cy's was over.

**What it did.** At 8.2 s ann has no leaders, waits for nobody, and is still at (800, 450). She's
the same at 62 s. With the cut ending at each 100 ms from 4 s to 30 s, she lost cy in 234 of 260
runs. NOTES.md allows for a link that "had already ended" where requests cross or a wait ends, but
here nobody waits, and ann's request had stood since before the cut.

### Bug 2: a circle is never broken if two of its members can't hear each other
**Input.** ann, bo, cy and di all hear one another, except that every update between ann and cy is
lost, as when one link of a peer-to-peer room fails. bo's window is 400 by 800. bo follows cy at 1 s,
cy follows di at 2 s, di follows ann at 3 s, and ann follows bo at 5 s. Nobody pans or zooms.

**Right answer.** ann's request is refused, or the circle is broken at her, and her view stays 1600
wide. SPEC.md rules out circular following, and has a circle broken the same way on every machine.
Rule 3 says so too, and NOTES.md says that one only forms when requests cross or a wait ends.

**What it did.** At 120 s ann's leaders are still [bo], while bo's are [cy, di, ann]. All four views
zoom out by themselves: ann's is 109,066 wide at 6 s, 7 × 10^8 at 8 s, and 4 × 10^15 at 15 s, where
all are called settled. They stay that wide after the link is back. Three people are enough if only
cy's updates to ann are lost: bo follows cy, cy follows ann, and then ann follows bo.

### For the owner to decide
These follow from rules that are written down, but could hurt a user. Each was seen.
- **A summons that lost can leave a follower out of the talk that won.** At 1 s ann summons, and bo
  is cut off before he hears it. He summons at 1.5 s, cy chooses to follow ann at 2 s, and ann is cut
  off at 3 s. Both cuts end at 40.2 s. At 60 s ann is presenting and bo follows her, but cy follows
  nobody and waits for nobody. If ann isn't cut off, cy goes on following her. The third open
  question in NOTES.md lets bo's summons end the wait, but doesn't mention this result. Should cy
  get ann back, as rule 12 suggests?
- **A lost goodbye means waiting for ever, even for a talk that others know is over.** ann summons at
  1 s, and bo is cut off from 2 s to 7 s. She stops at 4 s and leaves at 5 s, and cy hears both. At
  10 minutes bo is still waiting for ann, though he hears cy every second. Is that wanted?
- **The default `measure` is too narrow for wide characters,** as a comment on it says. A name of
  eight Chinese characters gets 76 pixels, and takes 104 at 13 pixels each, so its text can cover
  another label. Should the default allow for them?
