# Notes

## Open questions
- **In a chain, who is "the leader"?** If Cy follows Bo, who follows Ann, it could be either. We
  satisfy both: Cy sees all that Bo sees, which includes all that Ann sees. The price is that a chain
  of wide and tall windows zooms out at each link.
- **Does a summons take people along, or ask them?** It takes them along, once, and they can pan
  away. An app that would rather ask can turn that off.
- **How do two windows of one user count?** As two people, since each has a view of its own.

## Rules that must always hold
1. Once my view has settled, I see everything that the person I follow sees, whatever our windows.
2. When I pan, I stop following at once, and nothing that I've already heard pulls me back.
3. Nobody follows in a circle, and machines that have heard the same updates break it at the same
   person.
4. A late or repeated update never replaces a newer one, and never brings back someone who left.
5. A name label never covers another, and is never cut off by the window.
6. A pointer moves without jumping, and comes to rest exactly where its owner left it.
