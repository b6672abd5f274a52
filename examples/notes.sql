drop table if exists notes;
create table notes (id text, position real);
insert into notes values ('bread', 1024.0000000000005), ('milk', 1024);
