// A release takes turns with the writes to components. Whichever comes second waits for the first,
// and then sees all of it, so neither has to start over.
import error
import json
import type_parts
import server/db { Tx }
import server/http { Input }
import server/marks
import server/repeats
import server/row_ids
import server/slots
import server/verbs { Caller, Outcome }
import ./access { Login }

// A request holds a connection while it waits for a lock. So only a few of each kind get that far
// in each copy of the server, which leaves the other connections to reads.
pub table Turn | at_once: Int {
  release      | 1
  addition     | 1
  change       | 4
}

// The numbers of two advisory locks. Postgres grants each in the order that it was asked for.
const release_lock = 1
const addition_lock = 2

// A release goes alone, and writes to components share their turn. Additions also go one at a time,
// so that their count holds.
fn Turn.wait(self, edit tx: Tx) {
  match self {
    :release => lock(edit tx, release_lock)
    :addition => {
      lock(edit tx, addition_lock)
      share_lock(edit tx, release_lock)
    }
    :change => share_lock(edit tx, release_lock)
  }
}

// An advisory lock belongs to the whole database. The schema is in its key so that two
// installations which share a database, each in its own schema, don't wait for each other.
fn lock(edit tx: Tx, number: Int) {
  tx.execute("select pg_advisory_xact_lock(hashtext(current_schema()), {number}::int)")
}

fn share_lock(edit tx: Tx, number: Int) {
  tx.execute("select pg_advisory_xact_lock_shared(hashtext(current_schema()), {number}::int)")
}

// A caller whose turn it is. Only `change` makes one, and no release or component can be written
// without it.
pub check InTurn<W> { pub readonly caller: read W }

// Adds a route as `Verbs.change` does, but its handler runs in its turn. It can't just call that,
// because a request has to queue for its slot before it takes a connection, and `Verbs.change` has
// begun the transaction by the time it calls a handler. So this takes the same steps, with the slot
// around them. It leaves out a caller's `enter`, which none of ours has.
pub fn change<W: Caller<Login>, A: record of Input, O: row_ids.Searchable + Outcome of db.Recorded>(
  edit router: http.Router<Login>,
  turn: Turn,
  route: Route<W, A>,
  handler: pure fn(InTurn<W>, edit Tx, ..A) -> O fails error.Error | json.Error allowing marks.InTx,
) {
  from handler

  use = router.use_of_keys<O>(:optional)
  router.writes(route.planned, before_body: call => admit_early<W>(call), steps: call => {
    key = repeats.key_sent(call, use)
    slots.run_when_free(turn.name, () => turn.at_once, 25s, () => {
      verbs.change_once<http.Router<Login>, W, A, O>(call, key, use, (caller, tx) => {
        inputs = call.inputs<A>()
        turn.wait(edit tx)
        handler(InTurn { caller }, edit tx, ..inputs)
      })
    }) else fail error.new(503, "too many writes are waiting for their turn")
  })
}

// A caller who'd be refused is told so before a large body is read.
fn admit_early<W: Caller<Login>>(call: http.Call<W.By>) {
  W.Tx.by_itself(tx => _ = W.admit(call.verified(), call.inputs<W.Given>(), edit tx))
}

// A method and a path, as for any other route. `Router.writes` needs the plan inside, which the
// library's own `verbs.Route` keeps private.
pub type Route<W: Caller<Login>, A> { planned: read http.Planned<http.Writes, W.By> }

pub Route<W: Caller<Login>, A: record of Input> is FromLiteral<()> {
  fn plan(pieces: [Str], _known: [type_parts.Nothing?]) -> http.Planned<http.Writes, W.By>
      fails type_parts.Refused {
    http.plan<http.Writes, Login, W.By>(
      pieces[0],
      W.checks,
      http.taken_by<A>,
      http.taken_by<W.Given>,
      W.role,
    )
  }

  fn fill(plan: http.Planned<http.Writes, W.By>, .._holes: ()) -> Route<W, A> {
    Route { planned: plan }
  }
}
