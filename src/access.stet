// Who is calling, and which rows they may reach. A statement takes each table from one of these
// functions, so a handler can't forget the rule.

import json { Json }
import keys
import sql { Row }
import server/auth
import server/http { Staff }
import server/tables

// ## Callers

// The library knows a role by its position, and counts the last of these as staff.
pub type Role = designer | component_owner | maintainer
pub Role is Json
pub Role is Row

pub type Maintainer = Staff<Text>

// The first migration adds this account, which is a maintainer.
const admin_id: Str = "1"

data KeyHolder is Row { id: Int, role: Role }

// The admin's key is a setting. Every other is stored, as its hash.
pub fn sign_in(request: http.SignInRequest, admin_key: keys.Key) -> auth.SignIn<Text> {
  proof = auth.verify_key("ADMIN_KEY", request.bearer(), admin_key) catch e {
    return auth.key_unavailable(e)
  }

  if proof is not none {
    return auth.by_proof_lookup(proof, _ => :found(copy admin_id, Int(Role.maintainer)))
  }

  auth.by_hash(request.bearer(), hash => {
    holder = Accounts.whole().find_by_token<KeyHolder>("key_hash", hash) else return :unknown
    :found("{holder.id}", Int(holder.role))
  })
}

// ## Accounts

pub type Accounts {}

Accounts is tables.OfMember {
  name = "account"
  member_column = "id"
}

pub fn accounts(maintainer: Maintainer) -> sql.Writable<Accounts, sql.Everyone> {
  Accounts.whole().for_staff(maintainer)
}
