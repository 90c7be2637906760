// Who is calling, and which rows they may reach. A statement takes each table from one of these
// functions, so a handler can't forget the rule.

import error
import json { Json }
import keys
import sql { Row }
import server/auth
import server/http { SignedIn, Staff }
import server/tables
import server/verbs

// ## Callers

// The library knows a role by its position, and counts the last of these as staff.
pub type Role = designer | component_owner | maintainer
pub Role is Json
pub Role is Row

pub type Reader = SignedIn<Text>  // Every role may read the whole design system.
pub type Maintainer = Staff<Text>

// A designer or a maintainer.
pub check Designer { pub person: Person }

pub Designer is verbs.Caller<Text> {
  checks = ["component_owner"]
  fn admit(take by: SignedIn<Text>, _: (), edit _: verbs.NoDatabase) -> Designer {
    Designer { person: acting_as(by, :designer) }
  }
}

// A component owner or a maintainer.
pub check Owner { pub person: Person }

pub Owner is verbs.Caller<Text> {
  checks = ["designer"]
  fn admit(take by: SignedIn<Text>, _: (), edit _: verbs.NoDatabase) -> Owner {
    Owner { person: acting_as(by, :component_owner) }
  }
}

pub data Person { id: Int, is_maintainer: Bool }

// A maintainer may do whatever another role may.
fn acting_as(caller: SignedIn<Text>, role: Role) -> Person {
  claim succeeds == (caller.role == Int(role) or caller.role == Int(Role.maintainer))
  claim if succeeds {
    result.is_maintainer == (caller.role == Int(Role.maintainer))
      and caller.id.to_int() == result.id
  }

  is_maintainer = caller.role == Int(Role.maintainer)
  if caller.role != Int(role) and not is_maintainer { fail error.forbidden() }
  Person { id: account_id(caller.id), is_maintainer }
}

pub fn account_id(caller_id: Str) -> Int {
  caller_id.to_int() else panic("sign_in gives an account's id")
}

// The first migration adds this account, which is a maintainer.
pub const admin_id = 1

data KeyHolder is Row { id: Int, role: Role }

// The admin's key is a setting. Every other is stored, as its hash.
pub fn sign_in(request: http.SignInRequest, admin_key: keys.Key) -> auth.SignIn<Text> {
  proof = auth.verify_key("ADMIN_KEY", request.bearer(), admin_key) catch e {
    return auth.key_unavailable(e)
  }

  if proof is not none {
    return auth.by_proof_lookup(proof, _ => :found("{admin_id}", Int(Role.maintainer)))
  }

  auth.by_hash(request.bearer(), hash => {
    holder = Accounts.whole().find_by_token<KeyHolder>("key_hash", hash) else return :unknown
    :found("{holder.id}", Int(holder.role))
  })
}

// ## Accounts

pub type Accounts {}

Accounts is tables.OfMember {
  name = "account"
  member_column = "id"
}

pub fn accounts(maintainer: Maintainer) -> sql.Writable<Accounts, sql.Everyone> {
  Accounts.whole().for_staff(maintainer)
}

// ## Proposals

pub type Proposals {}

Proposals is tables.Shared {
  name = "proposal"
  fixed = ["author_id", "title", "edits"]
}

pub fn proposals() -> sql.Rows<Proposals> { Proposals.rows().read_only() }

// A designer's own, or for a maintainer, everyone's.
pub fn proposals_to_change(designer: Designer) -> sql.Writable<Proposals, sql.Everyone> {
  if designer.person.is_maintainer { return Proposals.rows() }
  Proposals.rows().restrict_to("author_id = {designer.person.id}")
}

pub fn proposals_to_release(_: Maintainer) -> sql.Writable<Proposals, sql.Everyone> {
  Proposals.rows()
}

// ## Releases

pub type Releases {}
Releases is tables.Shared { name = "release" }

pub fn releases() -> sql.Rows<Releases> { Releases.rows().read_only() }

// package.stet lets only history.stet call this.
pub fn releases_to_add(_: Maintainer) -> sql.Writable<Releases, sql.Everyone> { Releases.rows() }

// ## Components

pub type Components {}

Components is tables.Shared {
  name = "component"
  fixed = ["owner_id"]
}

pub fn components() -> sql.Rows<Components> { Components.rows().read_only() }

// An owner's own, or for a maintainer, everyone's.
pub fn components_to_change(owner: Owner) -> sql.Writable<Components, sql.Everyone> {
  if owner.person.is_maintainer { return Components.rows() }
  Components.rows().restrict_to("owner_id = {owner.person.id}")
}
