// Slow requests queue here, before their transactions begin. A wait for a lock in the database
// would hold a connection, and end with a snapshot that's out of date.
import error
import type_parts
import server/db { Tx }
import server/http { Input }
import server/marks
import server/repeats
import server/row_ids
import server/slots
import server/verbs { Caller }
import ./access { Bearer, Commissioner, Reader }

// - `sums` is for reads that add up sheets, so that a crowd of observers leaves some of the
//   database's connections for the clerks. Even one district may have most of the nation's
//   stations.
// - `orders` is for declarations, drawings and recounts. Each reads what the others write, so of
//   two that overlap, one would have to start again.
pub table Queue | at_once: Int | when_busy: error.Sentence {
  sums          | 4            | "Too many are asking for results. Try again shortly."
  orders        | 1            | "Too many orders are waiting. Try again shortly."
}

// A queue is shared out by account, so one caller's backlog doesn't hold up another.
pub fn Queue.run<R, E>(self, work: fn() -> R fails E) -> R {
  slots.run_when_free(@name, () => @at_once, 20s, work)
    else fail error.new(429, @when_busy, code: "busy")
}

// Each copy of the server has its own queues, so an order also locks the one row of the table
// `turn`. If another copy's order is saved first, the transaction then starts again at once, and
// not after it has summed the sheets.
fn take_turn(commissioner: Commissioner, edit tx: Tx) {
  tx.execute("update {commissioner.turn()} set number = number + 1")
}

// Adds a commissioner's route, as `router.change` would, but has it wait in `Queue.orders`.
//
// It has to rebuild `router.change`, which begins its transaction before it calls any code of ours.
// `router.change_after` does call some first, but that has to return before the transaction begins,
// so it can't keep a place in the queue until the commit.
pub inline fn add_order<A: record of Input, R: row_ids.Searchable + verbs.Outcome of db.Recorded>(
  edit router: http.Router<Bearer>,
  route: Route<A>,
  handler: pure fn(Commissioner, edit Tx, ..A) -> R fails error.Error allowing marks.InTx,
) {
  from handler

  use = router.use_of_keys<R>(:optional)
  router.writes(
    route.planned,
    call => {
      // `router.change` refuses a bad key before a wrong role, and every route should answer alike.
      key = repeats.key_sent(call, use)
      access.check_role(call.by, :commissioner)  // So nobody else takes up a place in the queue.
      Queue.orders.run(
        () => verbs.change_once<http.Router<Bearer>, Commissioner, A, R, error.Error>(
          call,
          key,
          use,
          (commissioner, tx) => {
            take_turn(commissioner, edit tx)
            handler(commissioner, edit tx, ..call.inputs<A>())
          },
        )
      )
    },
    // This is only asked on a route that takes a large body, where the role does come first.
    before_body: call => access.check_role(call.by, :commissioner),
  )
}

// A method and a path, which are checked against the handler's inputs. It stands in for
// `verbs.Route`, which keeps private the plan that `router.writes` needs.
pub type Route<A> { planned: read http.Planned<http.Writes, Reader> }

pub Route<A: record of Input> is FromLiteral<()> {
  fn plan(pieces: [Str], _known: [type_parts.Nothing?]) -> http.Planned<http.Writes, Reader>
      fails type_parts.Refused {
    http.plan<http.Writes, Bearer, Reader>(pieces[0], Commissioner.checks, http.taken_by<A>)
  }

  fn fill(planned: http.Planned<http.Writes, Reader>, .._holes: ()) -> Route<A> {
    Route { planned }
  }
}
