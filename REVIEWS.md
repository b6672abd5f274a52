# Reviews

## 2027-01-09, at 35abfd6
I found no wrong order, lost note or panic. There's one small bug, in a promise about keys' sizes.

### What I tried
All of it ran through the built program.
- 2,000 random exports with `--keep`, with and without `--by`, against a model of my own. They had
  ties, -0, clashes and odd ids. Each that was accepted was stored and converted again.
- 2,500 random sessions against another model, on positions a few floats apart, near 0 and near
  overflow. Collisions' lines, wrong notes and their places, final orders, storage and exit codes all
  agreed. The model didn't check which edits narrowed a gap.
- Odd files: BOMs, CRLF, lone CRs, blank lines, cells of several lines, stray quotes, odd numbers,
  bad keys, an export twice over or cut short, the output piped back in, and a full disk.
- A million notes in one gap, in one tie and in a million lists (each under 2 seconds, and at most
  850 MB), keys of a million letters, and 300 conversions in a row with new notes each time.

### Bugs
1. **Small: beside a key that starts with ten or more z's, drops add more letters than promised.**

       $ printf 'id,position,key\npin,1,zzzzzzzzzzzz\nx,2,\ny,3,\n' | tmp/main convert - --keep key
       id,key
       pin,zzzzzzzzzzzz
       x,zzzzzzzzzzzzn
       y,zzzzzzzzzzzznaaaaaaaaaaab

   README.md says that 100,000 drops at an end, or in a row in one gap, "add under 10 letters", so
   y's key should have at most 21. It has 25, after two drops. `between` does the same, and 100,000
   drops between `c` and a `b` with 20 z's take keys from 21 letters to 42. The order is right. I saw
   this only beside keys that were written by hand, so it may be the promise that should change.

### For the owner to decide
- **Should a refusal name every clash?** This adds to the open question in NOTES.md. Dragging 20 of
  200 notes took 20 refusals to clear, even knowing which had moved. The message's line needn't be
  the dragged note's. With the last of 200 dragged to the top, emptying the cell at that line each
  time took 199 runs, and emptied every key but the stale one.
- **Should an export that doesn't end in a newline be refused?** One that's cut short in its last
  cell converts with exit 0. `bread,2048,f` cut to `bread,2048,` gives bread a new key, and
  `bread,2048` cut to `bread,20` moves it above milk, at 1024. CSV allows such an ending.
- **Should a session with lone CRs be refused, as an export is?** If it starts with a comment, all of
  it is that comment. With CRs for its newlines, examples/session.txt gives `Replayed 0 edits`, "No
  old position collided" and exit 0, where it otherwise exits with 1.
- **Should `replay` start from stored keys?** It ignores them, as the ticket asks. So with
  `--from examples/stored.csv` and no edits, `--keys` changes all four stored keys, and the storage
  figures aren't those of the keys in the table.

### Already settled by the owner
- Keys have no size limit. README.md's "a letter for each" drop isn't the worst case, though: 321
  drops in a row, and then 1,000 that turn after every second drop, made a key of 1,504 letters.
- Replays on one huge list are slow. 100,000 moves among 100,000 notes took 24 seconds.

## 2027-01-09, at 59a64bc
I looked where the review above didn't, and found no new bug. Its bug and questions still stand. The
first question below is worth settling before you convert real notes.

### What I tried
All of it ran through the built program.
- The edits that narrowed a gap, against a model written from NOTES.md: 3,000 random sessions, half
  with `--by`, with 17,469 collisions and chains of up to 60 edits. Every listed edit and gap agreed,
  also through "and its causes, as above".
- 4,000 session lines with quotes, backslashes, `#` and odd spaces, against `sh`. They differed only
  where a line held a lone CR, which is read as a space.
- Repeated, empty and misspelled options, folders, closed streams, pipes as files, odd file names,
  control characters in ids, and the program run through a link.
- The Rust helper missing (exit 2) and killed during a replay (exit 101). Each says so, and prints
  no report.
- A million moves in each of eight patterns on short lists (each under 3 seconds), 300,000
  collisions, a chain of 20,000 edits, and 20,000 lists that all collide (7 seconds, 1.1 GB).
- Exports that hold the notes' text, up to 4.2 GB (12 seconds, and about that much memory).
- Keys' sizes in 150 gaps that the program had made. 100,000 drops in a row added at most 8 letters,
  and a zigzag a letter for every four, as README.md says.
- Exports made by `sqlite3` 3.40.

### For the owner to decide
- **Should README.md say to export positions with all of their digits, or `convert` report ties?**
  `sqlite3 -csv` rounds a position to 15 digits. Crowded notes then tie, and are converted in the
  order of their rows, with exit 0 and no warning. Here the old app shows milk first, at 1024, and
  bread, the older note, at 1024.0000000000005:

      $ sqlite3 -csv -header notes.db 'select id, position from notes order by rowid' > notes.csv
      $ cat notes.csv
      id,position
      bread,1024.0
      milk,1024.0
      $ tmp/main convert notes.csv
      id,key
      bread,h
      milk,t

  With drops just below a note at 1024, this gave a wrong order from the 47th on, though the old app
  first collides at the 53rd. `replay --from` also reports a collision that the old app wouldn't have
  had. The answers are right for the file, so I don't count it as a bug. But these are the notes that
  the tool is for, and all that README.md asks of an export's order is the oldest first. Selecting
  `quote(position) as position` gave the right order each time.
- **Should a step that a huge position swallows count as a cause?** With a last note at
  9223372036854775807, `add a last` ties with it, and is reported. `add b before a` then collides in
  that tie, and its report says "No earlier edit narrowed the gap", though line 1 left that gap.
- **Should standard input be refused when it's given twice under different names?** `replay - --from -`
  is refused. `cat examples/positions.csv | tmp/main replay - --from /dev/stdin` replays 0 edits, says
  that nothing collided, and exits with 0.

Also noticed: README.md doesn't list the exit code 101, which `replay --help` on a full disk gives too.
