// Designers propose edits. A proposal never changes, so to mend one, close it and make another.
import error
import format
import json { Json }
import sql { Row }
import server/db { Page, Tx }
import server/http { Created }
import server/owned
import server/row
import server/verbs { Verbs }
import ./access { Designer, Login, Proposals, Reader }
import ./catalog { Catalog }
import ./drafts { Draft }
import ./edits { Edit }
import ./history

pub fn add_routes(edit router: http.Router<Login>) {
  router.read("GET /proposals", list_proposals)
  router.read("GET /proposals/:id", show_proposal)
  router.change("POST /proposals/:id/close", close)

  // One proposal may import a whole design system.
  router.with(http.Options { max_body: 2_000_000 }, group => {
    group.change("POST /proposals", add_proposal)
  })
}

pub type Status = open | closed | released
pub Status is Json
pub Status is Row

pub type Edits = distinct List<Edit>
pub Edits is Json { is_saved = true }

data Summary is Json, Row {
  id: Int,
  title: Text,
  author_id: Int,
  status: Status,
  created_at: Moment,
}

data Proposal is Json, Row { summary: format.Flat<Summary>, edits: json.AsText<Edits> }
data Filter is http.Query { status: Status? = none }

fn list_proposals(_: Reader, filter: Filter, paging: owned.Wanted<100>) -> Page<Summary> {
  var rows = access.proposals()
  if filter.status is some(status) { rows = rows.where("status = {status}") }
  db.page<Summary>(rows, "id desc", paging.page())
}

fn show_proposal(_: Reader, id: Int) -> Proposal {
  error.found(db.find<Proposal>(access.proposals(), id))
}

type Title = Text where 1 <= it.char_count() <= 200
type SomeEdits = List<Edit> where not it.is_empty(), "can't be empty"

data NewProposal is Json { title: Title, edits: SomeEdits }
data Added is Json, Row { id: Int }

// A proposal with faults is accepted, since its report is how a designer finds them.
fn add_proposal(designer: Designer, edit tx: Tx, new: NewProposal) -> Created<Added> {
  _ = draft(history.latest(edit tx).catalog, new.edits)
  Created(row.required(tx.execute_one<Added>("""
    insert into {access.proposals_to_change(designer)} (author_id, title, edits)
    values ({designer.person.id}, {new.title}, {json.AsText(Edits(new.edits))})
    returning id
    """)))
}

// Someone else's proposal gets 404.
fn close(designer: Designer, edit tx: Tx, id: Int) {
  rows = access.proposals_to_change(designer)
  _ = error.found(tx.find<Summary>(rows, id))
  settle(edit tx, rows, id, :closed)
}

// Of a release and a closing that come at once, the second fails here.
pub fn settle(edit tx: Tx, rows: sql.Writable<Proposals, sql.Everyone>, id: Int, status: Status) {
  changed =
    tx.execute_and_count("update {rows} set status = {status} where id = {id} and status = 'open'")
  if changed == 0 { fail not_open() }
}

// Fails unless the proposal is open.
pub fn open_edits(edit tx: Tx, id: Int) -> List<Edit> {
  proposal = error.found(tx.find<Proposal>(access.proposals(), id))
  if proposal.summary.value.status != :open { fail not_open() }
  proposal.edits.value.value
}

// An edit that fitted when it was proposed may no longer fit a later release.
pub fn draft(take released: Catalog, proposed: [Edit]) -> Draft {
  claim before edits.apply(start, list) { identical(start, old released) and list == proposed }
  claim if succeeds {
    any edits.apply(_, _) returned made { identical(made, result) }
  } else {
    edits.apply failed _
  }

  edits.apply(released, proposed) catch refused {
    conflict = error.conflict(refused.refusal.reason, code: "edit_refused")
    fail error.with_field(conflict, "edits[{refused.index}]")
  }
}

fn not_open() -> error.Error {
  error.conflict("that proposal has been released or closed", code: "not_open")
}
