// Reports on a proposal, or on the latest release as it stands.
import server/db
import server/http
import server/verbs { Verbs }
import ./access { Login, Reader }
import ./comparison { Candidate }
import ./components
import ./contrast { Ratio }
import ./history
import ./listing { Window }
import ./proposals
import ./report { Report }

pub fn add_routes(edit router: http.Router<Login>) {
  // A long report gives way to other requests, and isn't cut off.
  router.with(http.Options { slow: :finish }, group => {
    group.read("GET /proposals/:id/report", report_on_proposal)
    group.read("GET /report", report_on_latest)
  })
}

type Limit = Int where 0 <= it <= 10_000

data Options { threshold: Ratio? = none, offset: Size = 0, limit: Limit = 1_000 }
Options is http.Query { null_is_none = false }

fn report_on_proposal(_: Reader, request: http.Request, id: Int, options: Options) -> Report {
  claim before answer(_, asked, given) { asked == id and given == options }
  claim if succeeds {
    any answer(_, _, _) returned made { identical(made, result) }
  }

  answer(request, id, options)
}

fn report_on_latest(_: Reader, request: http.Request, options: Options) -> Report {
  claim before answer(_, asked, given) { asked is none and given == options }
  claim if succeeds {
    any answer(_, _, _) returned made { identical(made, result) }
  }

  answer(request, none, options)
}

// The rows are read at one moment, and the connection is given back before the long work begins.
fn answer(request: http.Request, proposal_id: Int?, options: Options) -> Report {
  // What's sent is the report on what was loaded, at the caller's threshold and window.
  claim before proposals.draft(released, edits) {
    any history.latest(_) returned loaded { identical(loaded.catalog, released) }
      and if proposal_id is some(wanted) {
        any proposals.open_edits(_, asked) returned stored { asked == wanted and stored == edits }
      } else {
        edits.is_empty()
      }
  }

  claim before report.make(asked, _, threshold, window) {
    threshold == options.threshold
      and window.offset == options.offset
      and window.limit == options.limit
      and any proposals.draft(_, _) returned made { identical(made, asked.draft) }
  }

  claim before report.make(asked, over, _, _) {
    any history.latest(_) returned loaded {
      loaded.version == over and identical(loaded.catalog, asked.released)
    } and any components.all(_) returned all { identical(all, asked.components) }
  }

  claim if succeeds {
    any report.make(_, _, _, _) returned made { identical(made, result) }
  }

  (proposed, latest, registered) = db.snapshot(tx => {
    proposed = if proposal_id is some(id) { proposals.open_edits(edit tx, id) } else { [] }
    (proposed, history.latest(edit tx), components.all(edit tx))
  })

  candidate = Candidate {
    draft: proposals.draft(latest.catalog, proposed),
    released: latest.catalog,
    components: registered,
  }

  wanted = Window { offset: options.offset, limit: options.limit }
  request.compute(() => report.make(candidate, latest.version, options.threshold, wanted))
}
