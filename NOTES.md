# Notes

## Open questions
- **How did the old app order notes with equal positions?** SPEC.md doesn't say. Here the older note
  shows first, and an export lists older notes first. If the app broke ties another way, export its
  rows in that order, and conversion keeps it. A replay would still take added notes as the newest.
- **What was the old step?** Here it's 1024, which is also the first note's position.

## Rules that must always hold
1. There's always room: a new key sorts strictly between its two neighbors.
2. Adding, moving or removing a note changes no other note's key or order.
3. A note shows where I dropped it.
4. Conversion keeps every note, in the order that I saw, including old ties.
5. Both versions show the same order until the old one produces a collision.
6. The note that's reported as wrongly ordered is the first one, and the old app really shows it in
   the wrong place.
