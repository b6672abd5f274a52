# Room Between Two Notes

`room` replaces the floating-point positions of hand-ordered notes with text keys that always leave
room between neighbors. It converts existing positions, and replays an editing session through both
the new keys and the app's older Rust function (src/old_app.rs), to find the moves that made the old
positions collide.

Build it with `stet build`, which needs cargo 1.85 or later. That writes the program to tmp/main,
and tmp/main.foreign has to stay beside it.

## Make a key
Leave out `--after` for the top of the list, and `--before` for the bottom.

    $ tmp/main between --after b --before c
    bn

A key is letters from a to z, and never ends in a. Sort keys by their bytes, and not by a language's
rules. Drops at an end, or in a row in one gap, keep keys short: 100,000 add under 10 letters. A
zigzag into one gap adds a letter for every four drops.

## Convert positions
The input is CSV with the columns `id` and `position`. Notes that tie stay in the order of their
rows, so export the oldest first. A file named `-` is standard input, here and in a replay.

    $ tmp/main convert examples/positions.csv
    id,key
    milk,e
    bread,k
    tea,q
    rice,w

## Replay a session
Each line of a session is `add NOTE SPOT`, `move NOTE SPOT` or `remove NOTE`, where SPOT is `first`,
`last`, `after NOTE` or `before NOTE`. Quotes and `#` comments work as in a shell. Without `--from`,
the list starts empty. `--keys` prints the final keys in place of the report.

    $ tmp/main replay examples/session.txt --from examples/positions.csv
    Replayed 5 edits, leaving 5 notes.

    Collision at line 5: move tea after milk
      Its old position is 1024, which isn't between milk (1024) and bread (1024.0000000000002).
      These edits narrowed the gap:
        line 2: move tea after milk (halved a gap of 9.094947017729282e-13)
        line 4: move bread after milk (halved a gap of 4.547473508864641e-13)

    Collision at line 6: move rice after milk
      Its old position is 1024, which isn't between milk (1024) and tea (1024).
      These edits narrowed the gap:
        line 5 and its causes, as above

    First wrongly ordered note: rice, at line 6
      It belongs in place 2, but the old app shows it in place 3, after tea.

    Storage: the new keys take 7 bytes, where old positions take 40 bytes.
      A key averages 1.4 bytes, and the longest has 2.

A *collision* is an old position that isn't strictly between its neighbors'. The user only sees it
if the note then shows in the wrong place. The old version stops at its first wrong order, and the
keys go on to the end of the session.

The exit code is 1 if the old version showed a wrong order, 2 for bad input, 3 if output was lost,
and otherwise 0.

Converting a million notes takes about a second. An edit takes time in proportion to the list:
100,000 random moves take about 6 seconds among 10,000 notes, and 80 among 100,000.

## What's proved
- For any two keys in order, and at either end, making a key succeeds and gives a valid key that
  sorts strictly between its neighbors.
- An edit leaves every other note's key and order alone, and puts its note where it was dropped. It's
  refused only if it names a missing note, adds one twice or puts one beside itself.
- Conversion gives every row a key, and the keys sort as the positions did, with ties in row order.
- Whatever position Rust returns, both versions have the same order until a collision is recorded,
  and until a wrongly ordered note is. That first note is never replaced by a later one.

## What's only tested
- The Rust function. That it never returns NaN is checked on every call.
- Which edits count as collisions, and that the old app really shows the reported note in the wrong
  place. Both are compared with a separate model, on generated sessions.
- The list of edits that narrowed a gap, the sizes of keys, and the storage figures.
- Reading CSV and sessions, refusing repeated ids, the command line, and all that's printed.
