#!/bin/sh
# Tries README.md's export from SQLite on the built program, $PROGRAM.
set -eu
command -v sqlite3 > /dev/null || { echo "there's no sqlite3" > "$SKIP_FILE"; exit 0; }

# Each note is dropped just below note 0, and the last is only one float from it.
sqlite3 notes.db "
  create table notes (id, position real);
  insert into notes values (0, 1024);
  with recursive drops (id, position) as (
    select 1, 2048.0 union all select id + 1, (1024 + position) / 2 from drops where id < 53
  ) insert into notes select * from drops"
{ echo id; echo 0; seq 53 -1 1; } > expected

sqlite3 -csv -header notes.db "select id, printf('%!.20e', position) as position
  from notes order by rowid" > notes.csv
"$PROGRAM" convert notes.csv > keys.csv 2> warning
cut -d, -f1 keys.csv | cmp - expected
test ! -s warning

# An export that rounds gets a warning.
sqlite3 -csv -header notes.db "select id, printf('%.15g', position) as position
  from notes order by rowid" > notes.csv
"$PROGRAM" convert notes.csv > keys.csv 2> warning
grep -q 'ties with 0 (line 2)' warning
