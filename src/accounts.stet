// Maintainers add accounts, and hand out their keys.
import error
import json { Json }
import sql { Row }
import server/auth
import server/db { Page, Tx }
import server/http { Created }
import server/owned
import server/row
import server/verbs { Verbs }
import ./access { Login, Maintainer, Role }

pub fn add_routes(edit router: http.Router<Login>) {
  router.read("GET /accounts", list_accounts)
  router.change("POST /accounts", add_account)

  // A key is never stored, so a retry can't be sent the same one. It gets a new one.
  router.change("POST /accounts/:id/key", replace_key, key: :ignored)
}

data Account is Json, Row { id: Int, name: Text, role: Role }

fn list_accounts(maintainer: Maintainer, paging: owned.Wanted<100>) -> Page<Account> {
  db.page<Account>(access.accounts(maintainer), "id", paging.page())
}

type PersonName = Text where 1 <= it.char_count() <= 100

data NewAccount is Json { name: PersonName, role: Role }
data Added is Json, Row { id: Int }

fn add_account(maintainer: Maintainer, edit tx: Tx, new: NewAccount) -> Created<Added> {
  Created(row.required(tx.execute_one<Added>("""
    insert into {access.accounts(maintainer)} (name, role) values ({new.name}, {new.role})
    returning id
    """)))
}

// The account's last key stops working.
fn replace_key(maintainer: Maintainer, edit tx: Tx, id: Int) -> http.Response {
  if id == access.admin_id {
    fail error.conflict("to replace the admin's key, change ADMIN_KEY", code: "key_is_a_setting")
  }

  // Otherwise someone who's being shut out could undo that.
  access.hold_key(edit tx, maintainer)
  key = auth.new_token()
  tx.must_change("update {access.accounts(maintainer)} set key_hash = {key.hash} where id = {id}")
  http.json_with_token(201, "key", key)
}
