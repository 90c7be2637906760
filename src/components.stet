// The routes and the SQL for components. registration.stet checks what their owners send.
import error
import format
import json { Json }
import sql { Row }
import server/db { Page, Tx }
import server/http { Created }
import server/owned
import server/row
import server/verbs { Verbs }
import ./access { Login, Maintainer, Owner, Reader }
import ./drafts { Draft }
import ./history
import ./registration { ComponentName, Registration }
import ./turns { InTurn }
import ./usage { Component, Usage }

const max_components = 1_000

pub fn add_routes(edit router: http.Router<Login>) {
  router.read("GET /components", list_components)
  router.query("GET /components/:id", show_component)
  turns.change(edit router, :addition, "POST /components", add_component)
  turns.change(edit router, :change, "PUT /components/:id", replace_component)
  turns.change(edit router, :change, "DELETE /components/:id", remove_component)
}

// ## Reading

data Summary is Json, Row { id: Int, owner_id: Int, name: Text }

fn list_components(_: Reader, paging: owned.Wanted<100>) -> Page<Summary> {
  db.page<Summary>(access.components(), "id", paging.page())
}

data Stored is Row { id: Int, owner_id: Int, name: ComponentName, usage: json.AsText<Usage> }

pub fn all(edit tx: Tx) -> List<Component> {
  var found = List<Component>()
  for stored in take tx.all<Stored>("select * from {access.components()} order by id") {
    found.push(Component { id: stored.id, name: take stored.name, usage: take stored.usage.value })
  }

  found
}

data Details is Json { id: Int, owner_id: Int, registration: format.Flat<Registration> }

fn show_component(_: Reader, edit tx: Tx, id: Int) -> Details {
  stored = error.found(tx.find<Stored>(access.components(), id))
  names = history.latest(edit tx).catalog.names()
  shown = Registration.of_stored(stored.name, stored.usage.value, names)
  Details { id, owner_id: stored.owner_id, registration: format.Flat(shown) }
}

// ## Writing

data Added is Json, Row { id: Int }

fn add_component(owner: InTurn<Owner>, edit tx: Tx, new: Registration) -> Created<Added> {
  if row.required(tx.one<Int>("select count(*) from {access.components()}")) >= max_components {
    fail error.conflict(
      "there can't be more than {max_components} components",
      code: "too_many_components",
    )
  }

  used = checked(edit tx, new, own_id: none)
  added = unless_name_is_taken(() => tx.execute_one<Added>("""
    insert into {access.components_to_change(owner)} (owner_id, name, usage)
    values ({owner.caller.person.id}, {new.name}, {json.AsText(used)})
    returning id
    """))

  Created(row.required(added))
}

// Someone else's component gets 404, here and in `remove_component`.
fn replace_component(owner: InTurn<Owner>, edit tx: Tx, id: Int, new: Registration) {
  rows = access.components_to_change(owner)
  _ = error.found(tx.find<Summary>(rows, id))
  used = checked(edit tx, new, own_id: id)
  changed = unless_name_is_taken(
    () => tx.execute_and_count(
      "update {rows} set name = {new.name}, usage = {json.AsText(used)} where id = {id}"
    )
  )

  // It may have been removed since it was found.
  if changed == 0 { fail error.not_found() }
}

fn remove_component(owner: InTurn<Owner>, edit tx: Tx, id: Int) {
  tx.must_change("delete from {access.components_to_change(owner)} where id = {id}")
}

// Returns what to store, or refuses the registration. The write would refuse a taken name too, but
// looking here puts `name_taken` ahead of a bad theme or token, and uses up no id.
fn checked(edit tx: Tx, new: Registration, own_id: Int?) -> Usage {
  holder = tx.one<Int>("select id from {access.components()} where name = {new.name}")
  if holder is not none and holder != own_id { fail name_taken() }
  new.usage(history.latest(edit tx).catalog)
}

// Writes to components run side by side, so one may take a name after `checked` has found it free.
// The name's unique index then refuses the other.
fn unless_name_is_taken<T>(write: fn() -> T fails error.Error) -> T {
  write() catch error.Error { cause: :duplicate(_), .. } { fail name_taken() }
}

fn name_taken() -> error.Error {
  error.conflict("another component has that name", code: "name_taken")
}

// Gives each component's themes the names that they have in the draft, which is being released.
pub fn rename_themes(edit tx: Tx, by: InTurn<Maintainer>, registered: [Component], draft: Draft) {
  for component in registered {
    themes = component.usage.themes_in(draft)
    if themes == component.usage.themes { continue }
    used = Usage { ..component.usage, themes }
    tx.must_change("""
      update {access.components_to_release(by)} set usage = {json.AsText(used)}
      where id = {component.id}
      """)
  }
}
