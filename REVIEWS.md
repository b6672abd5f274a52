# Reviews

## 2027-01-09, at 35abfd6
I found no wrong order, lost note or panic. There's one small bug, in a promise about keys' sizes.

### What I tried
All of it ran through the built program.
- 2,000 random exports with `--keep`, with and without `--by`, against a model of my own. They had
  ties, -0, clashes and odd ids. Each that was accepted was stored and converted again.
- 2,500 random sessions against another model, on positions a few floats apart, near 0 and near
  overflow. Collisions' lines, wrong notes and their places, final orders, storage and exit codes all
  agreed. The model didn't check which edits narrowed a gap.
- Odd files: BOMs, CRLF, lone CRs, blank lines, cells of several lines, stray quotes, odd numbers,
  bad keys, an export twice over or cut short, the output piped back in, and a full disk.
- A million notes in one gap, in one tie and in a million lists (each under 2 seconds, and at most
  850 MB), keys of a million letters, and 300 conversions in a row with new notes each time.

### Bugs
1. **Small: beside a key that starts with ten or more z's, drops add more letters than promised.**

       $ printf 'id,position,key\npin,1,zzzzzzzzzzzz\nx,2,\ny,3,\n' | tmp/main convert - --keep key
       id,key
       pin,zzzzzzzzzzzz
       x,zzzzzzzzzzzzn
       y,zzzzzzzzzzzznaaaaaaaaaaab

   README.md says that 100,000 drops at an end, or in a row in one gap, "add under 10 letters", so
   y's key should have at most 21. It has 25, after two drops. `between` does the same, and 100,000
   drops between `c` and a `b` with 20 z's take keys from 21 letters to 42. The order is right. I saw
   this only beside keys that were written by hand, so it may be the promise that should change.

### For the owner to decide
- **Should a refusal name every clash?** This adds to the open question in NOTES.md. Dragging 20 of
  200 notes took 20 refusals to clear, even knowing which had moved. The message's line needn't be
  the dragged note's. With the last of 200 dragged to the top, emptying the cell at that line each
  time took 199 runs, and emptied every key but the stale one.
- **Should an export that doesn't end in a newline be refused?** One that's cut short in its last
  cell converts with exit 0. `bread,2048,f` cut to `bread,2048,` gives bread a new key, and
  `bread,2048` cut to `bread,20` moves it above milk, at 1024. CSV allows such an ending.
- **Should a session with lone CRs be refused, as an export is?** If it starts with a comment, all of
  it is that comment. With CRs for its newlines, examples/session.txt gives `Replayed 0 edits`, "No
  old position collided" and exit 0, where it otherwise exits with 1.
- **Should `replay` start from stored keys?** It ignores them, as the ticket asks. So with
  `--from examples/stored.csv` and no edits, `--keys` changes all four stored keys, and the storage
  figures aren't those of the keys in the table.

### Already settled by the owner
- Keys have no size limit. README.md's "a letter for each" drop isn't the worst case, though: 321
  drops in a row, and then 1,000 that turn after every second drop, made a key of 1,504 letters.
- Replays on one huge list are slow. 100,000 moves among 100,000 notes took 24 seconds.
