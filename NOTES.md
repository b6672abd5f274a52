# Notes

## Open questions
- **How did the old app order notes with equal positions?** SPEC.md doesn't say. Here the older note
  shows first, and an export lists older notes first. If the app broke ties another way, export its
  rows in that order, and conversion keeps it. A replay would still take added notes as the newest.
- **What was the old step?** Here it's 1024, which is also the first note's position.
- **Should a report list every edit that narrowed a gap?** It lists one chain that accounts for the
  lost room. If drops crowded a note from both sides before it was taken out, only one side's are
  listed. An edit can also be left out though its note still bounds the gap (see Other rules).
  Listing both sides made some reports twice as long, and took gigabytes on some sessions.
- **Does the app's database limit a key's size?** Keys here have no limit, and the worst pattern
  found adds a letter for each drop. Shortening them would change other notes' keys.
- **Will anyone replay long sessions on lists of 100,000 notes?** That can take over a minute, since
  each edit goes through the list. A tree with an index of ids would cure it, but needs new proofs.
- **Can an export hold Infinity?** It's refused here. The old midpoint overflows only near 1e308,
  which steps of 1024 never reach.

## Rules that must always hold
1. There's always room: a new key sorts strictly between its two neighbors.
2. Adding, moving or removing a note changes no other note's key or order.
3. A note shows where I dropped it.
4. Conversion keeps every note, in the order that I saw, including old ties.
5. Both versions show the same order until the old one produces a collision.
6. The note that's reported as wrongly ordered is the first one, and the old app really shows it in
   the wrong place.

## Other rules
- Positions are compared as 64-bit floats, so -0 ties with 0, as do decimals that round alike.
- An export is refused if a position isn't finite, an id is empty or repeated, it has a second id or
  position column, or any of it isn't UTF-8. Its other columns are ignored, even if they share a
  name, and aren't copied to the output.
- Ids are compared exactly, including case and spaces.
- A moved note keeps its age for ties. One that's removed and added again is new.
- A note that's dropped where it already is still gets a new position and key.
- A tie among the starting positions isn't a collision, but a drop into it is. So is a step that a
  huge position swallows, and a midpoint that overflows.
- A collision's causes are the chain of edits that left its gap, each splitting a narrower gap than
  the one before. An edit whose narrowing was later undone isn't listed. That goes by the gap's
  size: once it's as wide again as the gap that the edit split, the edit is left out. So an edit can
  be listed though its note has since been moved or removed.
- Moving or removing a note joins the two gaps beside it. The joined gap keeps the chain that began
  with the wider gap, or the one with the later edit if they began alike.
- Storage counts a byte for each letter of the final keys, and 8 for each old position. It leaves
  out any length that a database keeps with a text.
- A bad line anywhere in a session refuses the whole session, and no report is printed.
