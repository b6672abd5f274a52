# Room Between Two Notes

A notes app can keep notes in a hand-made order by giving each one a floating-point position. A note
that's dragged between two others gets the position halfway between theirs. After enough drags the
numbers run out of precision, two notes tie, and one of them can show in the wrong place.

This program, `room`, replaces those positions with text keys that always leave room between
neighbors. It converts the positions that you have. It can also replay an editing session through
both the new keys and the app's older Rust function (src/old_app.rs), to find the moves that made
the old positions collide.

The main rules are [proved](#whats-proved): there's always room for a new key, and conversion keeps
the old order. Reading files, printing and the Rust function are [only tested](#whats-only-tested).

Build the program with `stet build`, which needs cargo 1.85 or later. That writes it to tmp/main,
and tmp/main.foreign has to stay beside it. Run the examples below from this folder.

## Convert an export
Export your notes as CSV with the columns `id` and `position`, the oldest note first. `convert`
prints a key for each note, from the top of the list down.

    $ cat examples/positions.csv
    id,position
    milk,1024
    bread,1024.0000000000009
    tea,2048
    rice,2048
    $ tmp/main convert examples/positions.csv
    room: examples/positions.csv:5: rice ties with tea (line 4). If the export rounded its positions, the order may be wrong
    id,key
    milk,e
    bread,k
    tea,q
    rice,w

The first line is a warning on standard error. Tea and rice have the same position, so they stay in
the order of their rows. That's right if they really tied, so see that your export
[has every digit](#export-every-digit) before you convert real notes.

Store the keys, and sort by their bytes, and not by a language's rules. A key's size has no limit,
so don't store it in a column that has one.

## Replay a session
A session is a file with one edit on each line: `add NOTE SPOT`, `move NOTE SPOT` or `remove NOTE`.
SPOT is `first`, `last`, `after NOTE` or `before NOTE`. Quotes and `#` comments work as in a shell.
`replay` makes each edit in both versions, and reports where the old one went wrong.

    $ cat examples/session.txt
    # Milk stays on top, and the notes below it keep changing places.
    move tea after milk
    add jam last
    move bread after milk
    move tea after milk
    move rice after milk
    $ tmp/main replay examples/session.txt --from examples/positions.csv
    room: examples/positions.csv:5: rice ties with tea (line 4). If the export rounded its positions, the order may be wrong
    Replayed 5 edits, leaving 5 notes.

    Collision at line 5: move tea after milk
      Its old position is 1024, which isn't between milk (1024) and bread (1024.0000000000002).
      These edits narrowed the gap:
        line 2: move tea after milk (halved a gap of 9.094947017729282e-13)
        line 4: move bread after milk (halved a gap of 4.547473508864641e-13)

    Collision at line 6: move rice after milk
      Its old position is 1024, which isn't between milk (1024) and tea (1024).
      These edits narrowed the gap:
        line 5 and its causes, as above

    First wrongly ordered note: rice, at line 6
      It belongs in place 2, but the old app shows it in place 3, after tea.

    Storage: the new keys take 7 bytes, where old positions take 40 bytes.
      A key averages 1.4 bytes, and the longest has 2.

A *collision* is an old position that isn't strictly between its neighbors'. The user only sees it
if the note then shows in the wrong place. The old version stops at its first wrong order, and the
keys go on to the end of the session.

Without `--from`, the list starts empty. `--keys` prints the final keys in place of the report.

## Make one key
`between` prints the key for a note that's dropped between two others. Leave out `--after` for the
top of the list, and `--before` for the bottom. A key is letters from a to z, and never ends in a.

    $ tmp/main between --after b --before c
    bn

## Convert again, keeping stored keys
With `--keep`, give `convert` the column where you stored the keys. A note with a key there keeps
it, and one whose cell is empty gets a new one. Here jam was made after the first conversion.

    $ cat examples/stored.csv
    id,position,key
    milk,1024,e
    bread,2048,k
    tea,3072,q
    rice,4096,w
    jam,2560,
    $ tmp/main convert examples/stored.csv --keep key
    id,key
    milk,e
    bread,k
    jam,n
    tea,q
    rice,w

Empty cells are filled from the top of the list down, each with what `between` prints for the key
just above it and the next stored key below. A list with no key at all converts as it does without
`--keep`. A cell that's neither empty nor exactly a key refuses the export. `replay` doesn't take
`--keep`, and ignores stored keys.

**If you drag a note in the old app, empty its key before you convert again.** Its stored key may no
longer fit its place, or may repeat one in its new list. Keeping that key would change the order
that you saw, and `convert` never replaces one, so it refuses the whole export. It names the fewest
notes whose keys you have to empty, list by list and from the top down. Here rice was dragged to the
top.

    $ cat examples/dragged.csv
    id,position,key
    milk,1024,e
    bread,2048,k
    tea,3072,q
    rice,0,w
    $ tmp/main convert examples/dragged.csv --keep key
    room: examples/dragged.csv:5: empty the key of rice, since w doesn't fit its place

**A named note needn't be the one that you dragged.** The export doesn't say which that was. Where
several choices are as small, `convert` keeps the key of the highest note on which they differ. So
if you drag a note up one place, it's the note that it passed that's named.

## Keep lists apart
If the export has several lists in one table, use `--by` to give `convert` or `replay` the column
that names each note's list.

    $ cat examples/notebooks.csv
    id,notebook,position
    milk,home,1024
    plan,work,1024
    tea,home,2048
    call,work,1024
    $ tmp/main convert examples/notebooks.csv --by notebook
    room: examples/notebooks.csv:5: call ties with plan (line 3). If the export rounded its positions, the order may be wrong
    id,list,key
    milk,home,h
    tea,home,t
    plan,work,h
    call,work,t

Ids have to be unique across all lists. Different lists may use the same keys, and `--keep` goes
list by list. The empty name is a list too. A list exists from its first row or mention, even once
it's emptied, and lists are printed in that order.

In a session with `--by`, SPOT may also be `first in LIST` or `last in LIST`, which starts the list
if it's new. `in ""` is the list with the empty name. `after NOTE` and `before NOTE` put the note in
that note's list. A bare `first` or `last` keeps a moved note in its list, and is a bad line for
`add`. Without `--from`, there are no lists at first. `--keys` prints `id,list,key`.

    $ cat examples/notebooks.txt
    move tea first in "some day"
    move milk after plan
    $ tmp/main replay examples/notebooks.txt --from examples/notebooks.csv --by notebook
    room: examples/notebooks.csv:5: call ties with plan (line 3). If the export rounded its positions, the order may be wrong
    Replayed 2 edits, leaving 4 notes in 3 lists.

    List work:
    Collision at line 2: move milk after plan
      Its old position is 1024, which isn't between plan (1024) and call (1024).
      No earlier edit narrowed the gap.

    First wrongly ordered note: milk, at line 2
      It belongs in place 2, but the old app shows it in place 1.

    Lists with a wrong order: 1 of 3, first work at line 2.

    Storage: the new keys take 4 bytes, where old positions take 32 bytes.
      A key averages 1.0 bytes, and the longest has 1.

Only lists that had a collision are shown, and places are counted within each. The old version stops
list by list. Notes still enter and leave a stopped list, and one that leaves is judged in its new
list like any other.

## Exit codes
These are the same for every command.

| Code | Meaning |
|-|-|
| 0 | The command did its job, even if it warned of a tie. |
| 1 | `replay` did its job, and the old version showed a wrong order in at least one list. |
| 2 | The command line or an input was refused, or tmp/main.foreign is missing. No keys or report are printed. |
| 3 | The keys or the report couldn't be written in full, as on a full disk or a closed pipe. |
| 101 | The helper process that runs the Rust function was killed during a replay, so there's no report. A bug in the program gives this too, as does `--help` on a full disk. |

## Limits and fine points
### Export every digit
Crowded notes tie once their positions are rounded. They then convert in the order of their rows,
which may not be the order that you saw. `sqlite3 -csv` rounds to 15 digits, which can take just 47
drops below one note. The first command here makes a sample database, and the second exports it with
every digit.

    $ sqlite3 tmp/notes.db < examples/notes.sql
    $ sqlite3 -csv -header tmp/notes.db "select id, printf('%!.20e', position) as position from notes order by rowid" > tmp/notes.csv
    $ tmp/main convert tmp/notes.csv
    id,key
    milk,h
    bread,t

That export writes a NULL as 0, so see that every note has a position. `quote(position) as position`
keeps a NULL, but in SQLite 3.40 it gets the last digit wrong for about one position in 100,000.

The file can't tell a rounded tie from a real one, so a tie changes neither the output nor the exit
code. But unless they refuse the run, `convert` and `replay --from` warn of the topmost two notes
that tie, in the first list that has a tie.

### Line ends
A session's lines end in LF or CRLF. The last line of a session or an export needn't end at all. Any
other CR refuses the session, even in a comment, unless it's inside quotes in a word. The message
counts lines by their LFs.

Quotes can open in the middle of a word, as in a shell. So a CR between two apostrophes is part of
an id, and not a line end. `add Ann's first`, a CR and `add Bob's last` make just one edit.

### Standard input
A file named `-` is standard input. Only one of a replay's two files can be standard input, so any
two of `-`, `/dev/stdin` and `/dev/fd/0` are refused. Other names for it, such as `/proc/self/fd/0`
or a link, aren't recognized. With one of those, the export can use up the input, and leave the
session empty.

### How long keys get
How fast keys grow depends on the two notes that the drops start between, or the one at an end. Let R
be the most a's, or z's, that either one's key has in a row. Each drop here is beside the one before.

| Drops | Letters that they can add to the longer of those keys |
|-|-|
| One | R, or 1 if R is 0 |
| Up to 100,000 in one direction, at an end or in a gap | 8 if R is 3 or less, and otherwise 2R + 2 |
| A zigzag | one for every four drops, and R + 3 more |
| Turning after every second drop | R/2 + 1 for each drop, and as many once more |

So two drops below `zzzzzzzzzzzz` add 13 letters. R isn't only large in keys that were written by
hand. A conversion of more than 15,625 notes can give four z's in a row, and drops make runs too. So
when the pattern changes, take R from the new neighbors. After 321 drops in one direction it can be
2, and 1,000 that turn after every second drop can then add 1,500 letters. For other patterns, only
the first limit holds, drop by drop.

### Speed
Converting a million notes takes about a second, and refusing a million shuffled keys takes about
two. An edit takes time in proportion to its list: 100,000 random moves take about 6 seconds among
10,000 notes, and 80 among 100,000. On a million notes in 50,000 lists, 100,000 edits take about a
second, and 450 MB.

## What's proved
The proofs start once the files have been read, and stop before anything is printed. Apart from
making a key, they cover only calls that don't panic. *The old order* is by position, with ties in
the order of the export's rows. That's what the user saw only if the export has the oldest first and
every digit.

### Keys and conversion
- **There's always room.** For any two keys in order, and at either end, making a key succeeds and
  gives a valid key that sorts strictly between its neighbors.
- **Conversion keeps the order.** Every note gets a key, and each list's keys sort in the old order.
- **Lists convert independently.** Each gets just the keys that it would get alone, with `--keep` or
  without.
- **No tie is missed.** If two notes of one list tie, a tie is found, and it's a real one.
- **Ids are unique.** No two notes that are read from an export share an id, and no edit makes two
  share one.

### Stored keys
- **No stored key changes.** With `--keep`, every note that has a key keeps it. A list with no key
  at all gets the keys that it would without `--keep`.
- **Gaps are filled by `between`.** In any other list, the step that fills the gaps makes each new
  key from the key just above it and the next stored key below.
- **Only keys that don't fit are refused.** Valid keys are refused just when two in one list are the
  same, or sort against the old order. Then no list is converted.
- **The fewest keys are picked to empty.** If those that are picked for a list are emptied, it
  converts, and no smaller choice would do.
- **Converting again changes nothing,** if a conversion's keys are stored and nothing else changes,
  not even the order of the rows.

### Edits
- **A replay starts with every note** that it's given, in the old order. With `--by`, each starts in
  the list that its row names, and no note is ever in two lists.
- **Only a bad edit is refused.** That's one that names a missing note, adds one twice, puts one
  beside itself or, with `--by`, adds one without saying to which list. Then nothing changes.
- **Every other edit is made,** even after the old version has stopped. Its note is then in the list
  and at the spot where it was dropped, or in no list if it was removed.
- **Nothing else moves.** Every other note keeps its list, key and order, and no list is lost.
  Nothing changes in a list that neither held the note nor receives it.

### The two versions
These hold in each list, whatever position Rust returns.
- **The versions agree until a note is recorded as wrongly ordered.** That never happens without a
  collision, and that first note is never replaced by a later one.
- **A wrong order is real.** The two orders differ. The keys have the note in the place where it's
  said to belong, and the old version has it in the place where it's said to show.
- **Without `--by`, the collisions are exact.** Until the old version stops, a drop is recorded as a
  collision unless its note shows in the right place, strictly between its neighbors' positions. No
  other edit is, and no collision is lost.

## What's only tested
- **Input and output.** Tests cover reading CSV and sessions, the command line, exit codes 0 to 3,
  the examples above and all that's printed. They also check that the command hands every edit of a
  session to the replay, as it was written and in order.
- **The Rust function** has tests of its own. That it never returns NaN is checked on every call.
- **The old version** is compared with a separate model. That checks that it asks Rust about the
  right neighbors, stores its answer, leaves the other positions alone and keeps each note's age.
- **The edits that narrowed a gap** are compared with the model's, on sessions that are generated to
  collide often. Two other checks look only at positions, and ask whether those edits account for
  the room that was lost. Neither covers every collision.
- **A replay with `--by`** is compared with a model of several lists. That checks the order of the
  lists, a note's age and old position when it changes lists, each list's collisions and their
  causes, and which list went wrong first. That other lists don't slow an edit is tried on a million
  notes.
- **The output of `--keep`** is compared with a model that runs `between`, and with a second
  conversion. Tests also check that stored keys make no difference without `--keep`.
- **A refusal of stored keys** is compared with a model that tries every choice, and its advice is
  followed. That checks that it names just the picked notes, for every list, and which of several
  equally small choices it takes.
- **Which tie is warned of** is compared with a model.
- **The limits on keys' sizes** are tried on 40 drops between generated neighbors with long runs,
  and on 100,000 drops between a few chosen ones.
- **The storage figures** are compared with the keys that `--keys` prints.
- **That a line end hides no edit** is tried on generated sessions, and on every short mix of CRs,
  quotes, backslashes and comments.
