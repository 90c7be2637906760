// The routes and the SQL for components. registration.stet checks what their owners send.
import error
import format
import json { Json }
import sql { Row }
import server/db { Page, Tx }
import server/http { Created }
import server/owned
import server/row
import server/verbs { Verbs }
import ./access { Login, Maintainer, Owner, Reader }
import ./drafts { Draft }
import ./history
import ./registration { ComponentName, Registration }
import ./turns { InTurn }
import ./usage { Component, Usage }

const max_components = 1_000

pub fn add_routes(edit router: http.Router<Login>) {
  router.read("GET /components", list_components)
  router.query("GET /components/:id", show_component)
  turns.change(edit router, :addition, "POST /components", add_component)
  turns.change(edit router, :change, "PUT /components/:id", replace_component)
  turns.change(edit router, :change, "DELETE /components/:id", remove_component)
}

data Summary is Json, Row { id: Int, owner_id: Int, name: Text }

fn list_components(_: Reader, paging: owned.Wanted<100>) -> Page<Summary> {
  db.page<Summary>(access.components(), "id", paging.page())
}

data Stored is Row { id: Int, owner_id: Int, name: ComponentName, usage: json.AsText<Usage> }

pub fn all(edit tx: Tx) -> List<Component> {
  var found = List<Component>()
  for stored in take tx.all<Stored>("select * from {access.components()} order by id") {
    found.push(Component { id: stored.id, name: take stored.name, usage: take stored.usage.value })
  }

  found
}

// Gives each component's themes the names that they have in the draft, which is being released.
pub fn rename_themes(edit tx: Tx, by: InTurn<Maintainer>, registered: [Component], draft: Draft) {
  for component in registered {
    themes = component.usage.themes_in(draft)
    if themes == component.usage.themes { continue }
    used = Usage { ..component.usage, themes }
    tx.must_change("""
      update {access.components_to_release(by)} set usage = {json.AsText(used)}
      where id = {component.id}
      """)
  }
}

data Details is Json { id: Int, owner_id: Int, registration: format.Flat<Registration> }

fn show_component(_: Reader, edit tx: Tx, id: Int) -> Details {
  stored = error.found(tx.find<Stored>(access.components(), id))
  names = history.latest(edit tx).catalog.names()
  shown = Registration.of_stored(stored.name, stored.usage.value, names)
  Details { id, owner_id: stored.owner_id, registration: format.Flat(shown) }
}

data Added is Json, Row { id: Int }

fn add_component(owner: InTurn<Owner>, edit tx: Tx, new: Registration) -> Created<Added> {
  if row.required(tx.one<Int>("select count(*) from {access.components()}")) >= max_components {
    fail error.conflict(
      "there can't be more than {max_components} components",
      code: "too_many_components",
    )
  }

  if id_of(edit tx, new.name) is not none { fail name_taken() }
  used = new.usage(history.latest(edit tx).catalog)

  // Another write may have taken the name since, here and in `replace_component`.
  Created(
    tx.execute_one<Added>("""
      insert into {access.components_to_change(owner)} (owner_id, name, usage)
      values ({owner.caller.person.id}, {new.name}, {json.AsText(used)})
      on conflict (name) do nothing returning id
      """)
      else fail name_taken()
  )
}

// Someone else's component gets 404, here and in `remove_component`.
fn replace_component(owner: InTurn<Owner>, edit tx: Tx, id: Int, new: Registration) {
  rows = access.components_to_change(owner)
  _ = error.found(tx.find<Summary>(rows, id))
  if id_of(edit tx, new.name) is some(other) and other != id { fail name_taken() }
  used = new.usage(history.latest(edit tx).catalog)
  changed = tx.execute_and_count(
    "update {rows} set name = {new.name}, usage = {json.AsText(used)} where id = {id}"
  ) catch error.Error { cause: :duplicate(_), .. } {
    fail name_taken()
  }

  if changed == 0 { fail error.not_found() }
}

fn remove_component(owner: InTurn<Owner>, edit tx: Tx, id: Int) {
  tx.must_change("delete from {access.components_to_change(owner)} where id = {id}")
}

fn id_of(edit tx: Tx, name: Str) -> Int? {
  tx.one<Int>("select id from {access.components()} where name = {name}")
}

fn name_taken() -> error.Error {
  error.conflict("another component has that name", code: "name_taken")
}
