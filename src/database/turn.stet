part of database

// ## turn
//
// It has one row, which a declaration, a drawing or a recount locks by updating it. So copies of
// the server save those one at a time (`take_turn`, in src/queues.stet).

const create_turn =
  db.step("create_turn", "create table turn (number bigint not null); insert into turn values (0)")
