part of database

// ## turn
//
// It has one row, which copies of the server update to take turns. See src/turns.stet.

const create_turn =
  db.step("create_turn", "create table turn (number bigint not null); insert into turn values (0)")
