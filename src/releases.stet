// Maintainers release proposals.
import error
import json { Json }
import server/db { Tx }
import server/http { Created }
import ./access { Login, Maintainer }
import ./comparison { Candidate }
import ./components
import ./exceptions
import ./faults
import ./history
import ./proposals
import ./report/pairs { LowPair }
import ./turns { InTurn }
import ./usage

pub fn add_routes(edit router: http.Router<Login>) {
  // A review may accept thousands of lines.
  router.with(http.Options { max_body: 2_000_000 }, group => {
    turns.change(edit group, :release, "POST /proposals/:id/release", release)
  })
}

type Object = Map<Text, json.RawJson>
type Reason = Text where 1 <= it.char_count() <= 500

// `over` is the version that the maintainer compared the proposal with.
data Review is Json { over: Int, accept: List<Object> = [], reason: Reason? = none }

fn Review.offered(self) -> Set<LowPair> { Set.of(@accept.filter_map(sent => as_line(sent))) }

// It's none unless the object has just the fields of a report's line, including any that are null.
fn as_line(sent: Object) -> LowPair? {
  line = try json.try_decode<LowPair>(json.encode(sent))
  whole = try json.try_decode<Object>(json.encode(line))
  if Set.of(sent.keys()) == Set.of(whole.keys()) { line } else { none }
}

data Released is Json { version: Int }

fn release(
  maintainer: InTurn<Maintainer>,
  edit tx: Tx,
  id: Int,
  review: Review,
) -> Created<Released> {
  // What's saved is this proposal, on top of the release that was reviewed, and it was approved for
  // all the components.
  claim before proposals.open_edits(_, asked) { asked == id }
  claim before proposals.draft(released, edits) {
    any history.latest(_) returned loaded {
      loaded.version == review.over and identical(loaded.catalog, released)
    } and any proposals.open_edits(_, _) returned stored { stored == edits }
  }

  claim before faults.approve(judged, needs) {
    any proposals.draft(_, _) returned made { identical(made, judged) }
      and any components.all(_) returned all { identical(needs, usage.needs_of(all)) }
  }

  // Its regressions were judged on the same things, against the lines that the maintainer sent.
  claim before exceptions.accept(asked, offered) {
    any history.latest(_) returned loaded { identical(loaded.catalog, asked.released) }
      and any proposals.draft(_, _) returned made { identical(made, asked.draft) }
      and any components.all(_) returned all { identical(all, asked.components) }
      and identical(offered, review.offered())
  }

  claim before history.add(_, by, _, _, _, recorded, reason) {
    by.caller.id == maintainer.caller.id
      and reason == review.reason
      and any exceptions.accept(_, _) returned verdict { identical(verdict, some(recorded)) }
  }

  claim before history.add(_, _, number, proposal_id, saved, _, _) {
    number == review.over + 1
      and proposal_id == id
      and any faults.approve(_, _) returned verdict { identical(verdict, some(saved)) }
  }

  // The components follow this draft's renames, once.
  claim before components.rename_themes(_, _, followers, followed) {
    any components.all(_) returned all { identical(all, followers) }
      and any proposals.draft(_, _) returned made { identical(made, followed) }
  }

  claim if succeeds {
    history.add.calls.size == 1 and components.rename_themes.calls.size == 1
  }

  if not review.accept.is_empty() {
    _ = error.check_field("reason", review.reason, "is needed to accept regressions")
  }

  proposed = proposals.open_edits(edit tx, id)
  latest = history.latest(edit tx)
  if review.over != latest.version {
    fail error.conflict(
      "the latest release is {latest.version}, so review the proposal over that",
      code: "stale_review",
    )
  }

  draft = proposals.draft(latest.catalog, proposed)
  registered = components.all(edit tx)
  approved = faults.approve(draft, usage.needs_of(registered)) else fail error.conflict(
    "a theme would have faults, which the proposal's report lists",
    code: "has_faults",
  )

  candidate = Candidate { released: latest.catalog, draft, components: registered }
  accepted = exceptions.accept(candidate, review.offered()) else fail error.conflict(
    "a pair would have a regression that wasn't accepted, which the proposal's report lists",
    code: "has_regressions",
  )

  version = latest.version + 1
  history.add(edit tx, maintainer, version, id, approved, accepted, review.reason)
  components.rename_themes(edit tx, maintainer, candidate.components, candidate.draft)
  proposals.settle(edit tx, access.proposals_to_release(maintainer.caller), id, :released)
  Created(Released { version })
}
