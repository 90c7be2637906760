// The stored releases. Version 0 is the empty catalog, and has no row.
import json { Json }
import sql { Row }
import server/db { Tx }
import ./access { Maintainer }
import ./catalog { Catalog }
import ./exceptions { Accepted }
import ./faults { Approved }
import ./report/pairs { LowPair }
import ./turns { InTurn }

pub data Release { version: Int, catalog: Catalog }

data Stored is Row { version: Int, catalog: json.AsText<Catalog> }

fn Stored.release(take self) -> Release { Release { version: @version, catalog: @catalog.value } }

fn empty() -> Release { Release { version: 0, catalog: Catalog.new() } }

pub fn latest(edit tx: Tx) -> Release {
  stored = tx.one<Stored>(
    "select version, catalog from {access.releases()} order by version desc limit 1"
  ) else return empty()
  stored.release()
}

pub fn numbered(edit tx: Tx, version: Int) -> Release? {
  if version == 0 { return empty() }
  stored =
    try tx.one<Stored>("select version, catalog from {access.releases()} where version = {version}")
  stored.release()
}

pub type Lines = distinct List<LowPair>
pub Lines is Json { is_saved = true }

// What a release's maintainer accepted. With no items, there's no reason and nobody accepted them.
pub data Exceptions {
  version: Int,
  reason: Text? = none,
  accepted_by: Int? = none,
  items: json.AsText<Lines> = json.AsText(Lines([])),
}

pub Exceptions is Json { writes_null = true }
pub Exceptions is Row

pub fn latest_version(edit tx: Tx) -> Int {
  tx.one<Int>("select version from {access.releases()} order by version desc limit 1") else 0
}

pub fn exceptions_of(edit tx: Tx, version: Int) -> Exceptions? {
  if version == 0 { return Exceptions { version } }
  tx.one<Exceptions>("""
    select version, reason, exceptions as items,
      case when reason is not null then maintainer_id end as accepted_by
    from {access.releases()} where version = {version}
    """)
}

pub fn add(
  edit tx: Tx,
  by: InTurn<Maintainer>,
  version: Int,
  proposal_id: Int,
  approved: Approved,
  accepted: Accepted,
  reason: Text?,
) {
  kept_reason = if accepted.lines.is_empty() { none } else { reason }
  tx.execute("""
    insert into {access.releases_to_add(by)}
      (version, proposal_id, maintainer_id, catalog, exceptions, reason)
    values ({version}, {proposal_id}, {by.caller.id}, {json.AsText(approved.catalog)},
      {json.AsText(Lines(accepted.lines))}, {kept_reason})
    """)
}
