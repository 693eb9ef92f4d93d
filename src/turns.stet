// Declarations, drawings and recounts read what the others write, so of two that overlap, one has
// to start again. They queue here, before their transactions begin, because a wait for a lock in
// the database holds a connection, and ends with a snapshot that's out of date.
import error
import type_parts
import server/db { Tx }
import server/http { Input }
import server/marks
import server/repeats
import server/row_ids
import server/slots
import server/verbs { Caller }
import ./access { Bearer, Commissioner, Reader }

// The queue is shared out by account, so one commissioner's backlog doesn't hold up another.
pub fn one_at_a_time<R, E>(save: fn() -> R fails E) -> R {
  slots.run_when_free("commissioners", () => 1, 20s, save)
    else fail error.new(429, "Too many orders are waiting. Try again shortly.", code: "busy")
}

// Each copy of the server has its own queue. If another's request is saved first, this has the
// transaction start again at once, and not after it has summed the sheets.
fn wait_for_other_servers(commissioner: Commissioner, edit tx: Tx) {
  tx.execute("update {commissioner.turn()} set number = number + 1")
}

// Like `router.change`, for a commissioner's request that waits its turn.
pub inline fn change<A: record of Input, R: row_ids.Searchable + verbs.Outcome of db.Recorded>(
  edit router: http.Router<Bearer>,
  route: Route<A>,
  handler: pure fn(Commissioner, edit Tx, ..A) -> R fails error.Error allowing marks.InTx,
) {
  from handler

  use = router.use_of_keys<R>(:optional)
  router.writes(
    route.planned,
    call => {
      key = repeats.key_sent(call, use)
      access.check_role(call.by, :commissioner)  // So nobody else takes up a turn.
      one_at_a_time(
        () => verbs.change_once<http.Router<Bearer>, Commissioner, A, R, error.Error>(
          call,
          key,
          use,
          (commissioner, tx) => {
            wait_for_other_servers(commissioner, edit tx)
            handler(commissioner, edit tx, ..call.inputs<A>())
          },
        )
      )
    },
    before_body: call => access.check_role(call.by, :commissioner),
  )
}

// A method and a path, which are checked against the handler's inputs.
pub type Route<A> { planned: read http.Planned<http.Writes, Reader> }

pub Route<A: record of Input> is FromLiteral<()> {
  fn plan(pieces: [Str], _known: [type_parts.Nothing?]) -> http.Planned<http.Writes, Reader>
      fails type_parts.Refused {
    http.plan<http.Writes, Bearer, Reader>(pieces[0], Commissioner.checks, http.taken_by<A>)
  }

  fn fill(planned: http.Planned<http.Writes, Reader>, .._holes: ()) -> Route<A> {
    Route { planned }
  }
}
