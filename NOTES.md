# Notes

## Open questions
- Should a CR be allowed in single quotes that open in the middle of a word? `add Ann's first`, a CR
  and `add Bob's last` is one edit today, since the apostrophes quote the CR, as in a shell. With an
  LF there, it's refused for an open quote. Rule 11 takes a quoted CR as part of an id, and not as a
  line end.

## Rules that must always hold
1. There's always room: a new key sorts strictly between its two neighbors.
2. Adding, moving or removing a note changes no other note's key or order.
3. Every note is in exactly one list, and shows where I dropped it.
4. Conversion keeps every note, in the order that I saw, including old ties. A rounded export can
   lose that order, so a tie within a list never passes without a warning.
5. In each list, both versions show the same order until the old one produces a collision there.
6. The note that's reported as wrongly ordered is its list's first one, and the old app really shows
   it in the wrong place.
7. Lists are independent. Each converts to just the keys that it would get alone, and an edit
   changes nothing in a list that neither held its note nor receives it.
8. If I store the keys that `convert` printed, change nothing else, and convert again with `--keep`,
   I get just the same output.
9. Without `--keep`, stored keys make no difference to any answer. So `replay` ignores them.
10. `--keep` never replaces a stored key. If I empty just the keys that a refusal names, the export
    converts, and emptying fewer wouldn't do.
11. A line end never hides an edit from a replay.

## Other rules
- The older note shows first in a tie. Age is counted across all lists, by the export's rows and
  then by the session's lines.
- The old step is 1024, which is also the position of a note that's dropped into an empty list.
- Positions are compared as 64-bit floats, so -0 ties with 0, as do decimals that round alike.
- An export is refused if a position isn't finite, an id is empty or repeated (even in another
  list), it has a second id or position column, it lacks the `--by` or `--keep` column or has it
  twice, or any of it isn't UTF-8. Its other columns are ignored, even if they share a name, and
  aren't copied to the output.
- An export needn't end in a newline.
- The warning about a tie comes before the output, so it's printed even if the output is lost. It's
  about the export as it was read, whatever a session then does to those notes.
- `--by id` and `--by position` are refused, even with no export. So is a `--keep` that names `id`,
  `position` or the `--by` column.
- With `--keep`, a note keeps the key in its cell. Empty cells are filled from the top of each list
  down, by `between` of the key just above and the next kept key below. A list with no key at all
  converts as it does without `--keep`.
- A `--keep` cell is read exactly, spaces included. One that's neither empty nor a key refuses the
  export, with its line.
- Kept keys have to rise strictly in the order that I saw, in which the older note is first in a
  tie. Otherwise the whole export is refused. Different lists may use the same keys. An export
  that's also bad in another way is refused for that alone, and no key to empty is named.
- Ids and lists' names are compared exactly, including case and spaces.
- A moved note keeps its age for ties, even if it changes lists or passes through a stopped one. One
  that's removed and added again is new.
- A note that changes lists leaves the former as if removed, and takes its key and old position from
  its new neighbors. `in LIST` with the note's own list is an ordinary move.
- A note that's dropped where it already is still gets a new position and key.
- A tie among the starting positions isn't a collision, but a drop into it is. So is a step that a
  huge position swallows, and a midpoint that overflows. A swallowed step is never listed as a later
  collision's cause.
- A collision's causes are the chain of edits that left its gap, each splitting a narrower gap than
  the one before. An edit whose narrowing was later undone isn't listed. That goes by the gap's
  size: once it's as wide again as the gap that the edit split, the edit is left out. So an edit can
  be listed though its note has since been moved or removed.
- Moving or removing a note joins the two gaps beside it. The joined gap keeps the chain that began
  with the wider gap, or the one with the later edit if they began alike. One chain is enough.
- Storage counts a byte for each letter of the final keys, and 8 for each old position. It leaves
  out any length that a database keeps with a text.
- The report's counts of lists include emptied ones, and have commas as its other counts do, as in
  `1,200 of 50,000`. A list's name is quoted wherever it's shown, so the empty one is `''`.
- Notes in other lists don't slow an edit.
- A bad line anywhere in a session refuses the whole session, and no report is printed.
- A CR after a backslash isn't inside quotes, so it refuses a session too. Quotes in a comment quote
  nothing. Only LF and CRLF end a line, so a form feed or U+2028 doesn't end a comment.
