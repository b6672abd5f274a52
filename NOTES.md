# Notes

## Rules that must always hold
1. There's always room: a new key sorts strictly between its two neighbors.
2. Adding, moving or removing a note changes no other note's key or order.
3. Every note is in exactly one list, and shows where I dropped it.
4. Conversion keeps every note, in the order that I saw, including old ties. A rounded export can
   lose that order, so a tie within a list never passes without a warning.
5. In each list, both versions show the same order until the old one produces a collision there.
6. The note that's reported as wrongly ordered is its list's first one, and the old app really shows
   it in the wrong place.
7. Lists are independent. Each converts to just the keys that it would get alone, and an edit
   changes nothing in a list that neither held its note nor receives it.
8. If I store the keys that `convert` printed, change nothing else, and convert again with `--keep`,
   I get just the same output.
9. Without `--keep`, stored keys make no difference to any answer.
10. `--keep` never replaces a stored key. If I empty just the keys that a refusal names, the export
    converts, and emptying fewer wouldn't do.
11. A line end never hides an edit from a replay.

## Other rules
Reading the input:
- Ids, lists' names and stored keys are read exactly, including case and spaces. Positions are
  compared as 64-bit floats, so -0 ties with 0, as do decimals that round alike.
- An export is refused if a position isn't finite, an id is empty or repeated, a column that's read
  is missing or there twice, or any of it isn't UTF-8. Its other columns are ignored, even if they
  share a name, and aren't copied to the output.
- `--by` and `--keep` can't name `id`, `position` or the same column, even if there's no export.
- An export that's bad in another way is refused for that alone, and no key to empty is named.
- The warning about a tie is about the export as it was read, whatever a session then does. It's
  printed even if the output is lost.
- A bad line anywhere in a session refuses the whole session.
- In a session, neither a backslash nor quotes in a comment can quote a CR. A form feed or U+2028
  doesn't end a line.

Replaying:
- The older note shows first in a tie. Age is counted across all lists, by the export's rows and
  then by the session's lines. A moved note keeps its age, even if it changes lists or passes
  through a stopped one. One that's removed and added again is new.
- The old step is 1024, which is also the position of a note that's dropped into an empty list.
- Every drop gives its note a new key and old position from its new neighbors, even if it was
  already there. A note that changes lists leaves the former as if removed, and `in LIST` with its
  own list is an ordinary move.
- Notes in other lists don't slow an edit.

The report:
- A tie among the starting positions isn't a collision, but a drop into it is. So is a step that a
  huge position swallows, and a midpoint that overflows.
- A collision's causes are the chain of edits that left its gap, each splitting a narrower gap than
  the one before. So a step at an end is never one, even if it was swallowed. An edit is left out
  once the gap is as wide again as the one that it split, and not because its note has since been
  moved or removed.
- Moving or removing a note joins the two gaps beside it. The joined gap keeps just the chain that
  began with the wider gap, or the one with the later edit if they began alike.
- Storage counts a byte for each letter of the final keys, and 8 for each old position. It leaves
  out any length that a database keeps with a text.
- Counts have commas, as in `1,200 of 50,000`. A list's name is quoted as in a shell wherever it's
  shown, so the empty one is `''`.
