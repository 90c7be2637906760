// Who is calling, and which rows they may reach. A statement takes each table from one of these
// functions, so a handler can't forget the rule.

import error
import json { Json }
import keys
import sql { Row }
import server/auth
import server/db { Tx }
import server/http { SignedIn, Staff }
import server/tables
import server/verbs
import ./turns { InTurn }

// ## Callers

// The library knows a role by its position, and counts the last of these as staff.
pub type Role = designer | component_owner | maintainer
pub Role is Json
pub Role is Row

// An account, and the key that it signed in with. The admin's key isn't stored, so that's none.
pub type Login { account_id: Int, key_hash: [u8; 32]? }

pub type Reader = SignedIn<Login>  // Every role may read the whole design system.

pub check Maintainer { pub id: Int, staff: Staff<Login> }

pub Maintainer is verbs.Caller<Login> {
  checks = ["current_key"]
  fn admit(take by: Staff<Login>, _: (), edit tx: Tx) -> Maintainer {
    check_key(edit tx, http.caller_of_staff(by))
    Maintainer { id: by.id.account_id, staff: by }
  }
}

// A designer or a maintainer.
pub check Designer { pub person: Person }

pub Designer is verbs.Caller<Login> {
  checks = ["current_key", "component_owner"]
  fn admit(take by: SignedIn<Login>, _: (), edit tx: Tx) -> Designer {
    claim if succeeds {
      by.role == Int(Role.designer) or by.role == Int(Role.maintainer)
    }

    check_key(edit tx, by)
    Designer { person: acting_as(by, :designer) }
  }
}

// A component owner or a maintainer.
pub check Owner { pub person: Person }

pub Owner is verbs.Caller<Login> {
  checks = ["current_key", "designer"]
  fn admit(take by: SignedIn<Login>, _: (), edit tx: Tx) -> Owner {
    claim if succeeds {
      by.role == Int(Role.component_owner) or by.role == Int(Role.maintainer)
    }

    check_key(edit tx, by)
    Owner { person: acting_as(by, :component_owner) }
  }
}

pub data Person { id: Int, is_maintainer: Bool }

// A maintainer may do whatever another role may.
fn acting_as(caller: SignedIn<Login>, role: Role) -> Person {
  claim succeeds == (caller.role == Int(role) or caller.role == Int(Role.maintainer))
  claim if succeeds {
    result.is_maintainer == (caller.role == Int(Role.maintainer))
      and result.id == caller.id.account_id
  }

  is_maintainer = caller.role == Int(Role.maintainer)
  if caller.role != Int(role) and not is_maintainer { fail error.forbidden() }
  Person { id: caller.id.account_id, is_maintainer }
}

// `sign_in` ran before this transaction began, and the key may have been replaced since.
fn check_key(edit tx: Tx, caller: SignedIn<Login>) {
  hash = caller.id.key_hash else return
  own = Accounts.readable(caller.owner())
  if tx.one<Int>("select id from {own} where key_hash = {hash}") is none {
    fail error.new(401, "that key has been replaced")
  }
}

// Checks the maintainer's key once more, and has anyone who replaces it wait for this transaction.
pub fn hold_key(edit tx: Tx, maintainer: Maintainer) {
  caller = http.caller_of_staff(maintainer.staff)
  _ = tx.find_for_update<KeyHolder>(Accounts.writable(caller.owner()), maintainer.id)
  check_key(edit tx, caller)
}

// The first migration adds this account, which is a maintainer.
pub const admin_id = 1

data KeyHolder is Row { id: Int, role: Role }

// The admin's key is a setting. Every other is stored, as its hash.
pub fn sign_in(request: http.SignInRequest, admin_key: keys.Key) -> auth.SignIn<Login> {
  proof = auth.verify_key("ADMIN_KEY", request.bearer(), admin_key) catch e {
    return auth.key_unavailable(e)
  }

  if proof is not none {
    admin = Login { account_id: admin_id, key_hash: none }
    return auth.by_proof_lookup_with_id(proof, _ => :found(admin, Int(Role.maintainer)), id_as_text)
  }

  auth.by_hash_with_id(request.bearer(), find_holder, id_as_text)
}

fn find_holder(take key_hash: [u8; 32]) -> auth.LookupResult<Login> {
  holder = Accounts.whole().find_by_token<KeyHolder>("key_hash", key_hash) else return :unknown
  :found(Login { account_id: holder.id, key_hash }, Int(holder.role))
}

fn id_as_text(login: Login) -> Text { "{login.account_id}" }

// ## Accounts

pub type Accounts {}

Accounts is tables.OfMember {
  name = "account"
  member_column = "id"
}

pub fn accounts(maintainer: Maintainer) -> sql.Writable<Accounts, sql.Everyone> {
  Accounts.whole().for_staff(maintainer.staff)
}

// ## Proposals

pub type Proposals {}

Proposals is tables.Shared {
  name = "proposal"
  fixed = ["author_id", "title", "edits"]
}

pub fn proposals() -> sql.Rows<Proposals> { Proposals.rows().read_only() }

// A designer's own, or for a maintainer, everyone's.
pub fn proposals_to_change(designer: Designer) -> sql.Writable<Proposals, sql.Everyone> {
  if designer.person.is_maintainer { return Proposals.rows() }
  Proposals.rows().restrict_to("author_id = {designer.person.id}")
}

pub fn proposals_to_release(_: Maintainer) -> sql.Writable<Proposals, sql.Everyone> {
  Proposals.rows()
}

// ## Releases

pub type Releases {}
Releases is tables.Shared { name = "release" }

pub fn releases() -> sql.Rows<Releases> { Releases.rows().read_only() }

// package.stet lets only history.stet call this.
pub fn releases_to_add(_: InTurn<Maintainer>) -> sql.Writable<Releases, sql.Everyone> {
  Releases.rows()
}

// ## Components

pub type Components {}

Components is tables.Shared {
  name = "component"
  fixed = ["owner_id"]
}

pub fn components() -> sql.Rows<Components> { Components.rows().read_only() }

// An owner's own, or for a maintainer, everyone's.
pub fn components_to_change(owner: InTurn<Owner>) -> sql.Writable<Components, sql.Everyone> {
  person = owner.caller.person
  if person.is_maintainer { return Components.rows() }
  Components.rows().restrict_to("owner_id = {person.id}")
}

pub fn components_to_release(_: InTurn<Maintainer>) -> sql.Writable<Components, sql.Everyone> {
  Components.rows()
}
