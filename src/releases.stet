// Maintainers release proposals.
import error
import json { Json }
import server/db { Tx }
import server/http { Created }
import server/verbs { Verbs }
import ./access { Login, Maintainer }
import ./components
import ./faults
import ./history
import ./proposals
import ./usage

pub fn add_routes(edit router: http.Router<Login>) {
  router.change("POST /proposals/:id/release", release)
}

// `over` is the version that the maintainer compared the proposal with.
data Review is Json { over: Int }
data Released is Json { version: Int }

fn release(maintainer: Maintainer, edit tx: Tx, id: Int, review: Review) -> Created<Released> {
  // What's saved is this proposal, on top of the release that was reviewed, and it was approved for
  // all the components.
  claim before proposals.open_edits(_, asked) { asked == id }
  claim before proposals.draft(released, edits) {
    any history.latest(_) returned loaded {
      loaded.version == review.over and identical(loaded.catalog, released)
    } and any proposals.open_edits(_, _) returned stored { stored == edits }
  }

  claim before faults.approve(judged, needs) {
    any proposals.draft(_, _) returned made { identical(made, judged) }
      and any components.all(_) returned registered { identical(needs, usage.needs_of(registered)) }
  }

  claim before history.add(_, _, number, proposal_id, saved) {
    number == review.over + 1
      and proposal_id == id
      and any faults.approve(_, _) returned verdict { identical(verdict, some(saved)) }
  }

  claim if succeeds { history.add.calls.size == 1 }

  proposed = proposals.open_edits(edit tx, id)
  latest = history.latest(edit tx)
  if review.over != latest.version {
    fail error.conflict(
      "the latest release is {latest.version}, so review the proposal over that",
      code: "stale_review",
    )
  }

  draft = proposals.draft(latest.catalog, proposed)
  approved = faults.approve(draft, usage.needs_of(components.all(edit tx)))
    else fail error.conflict(
      "a theme would have faults, which the proposal's report lists",
      code: "has_faults",
    )

  version = latest.version + 1
  history.add(edit tx, maintainer, version, id, approved)
  tx.must_change(
    "update {access.proposals_to_release(maintainer)} set status = 'released' where id = {id}"
  )
  Created(Released { version })
}
