// Writes edits as a designer would send them. Each is a line of JSON, so `+` makes a proposal of
// several. A theme or a parent that isn't given is left out, and so means base.
import json

pub fn add_token(token: Str, kind: Str, value: Str? = none) -> Text {
  line("add_token", [("token", token), ("kind", kind), ("value", value)])
}

pub fn rename_token(token: Str, to: Str) -> Text {
  line("rename_token", [("token", token), ("to", to)])
}

pub fn remove_token(token: Str) -> Text { line("remove_token", [("token", token)]) }

pub fn set_value(token: Str, value: Str, theme: Str? = none) -> Text {
  line("set_value", [("token", token), ("theme", theme), ("value", value)])
}

pub fn unset_value(token: Str, theme: Str? = none) -> Text {
  line("unset_value", [("token", token), ("theme", theme)])
}

pub fn add_theme(theme: Str, parent: Str? = none) -> Text {
  line("add_theme", [("theme", theme), ("parent", parent)])
}

pub fn set_parent(theme: Str, parent: Str? = none) -> Text {
  line("set_parent", [("theme", theme), ("parent", parent)])
}

pub fn rename_theme(theme: Str, to: Str) -> Text {
  line("rename_theme", [("theme", theme), ("to", to)])
}

pub fn remove_theme(theme: Str) -> Text { line("remove_theme", [("theme", theme)]) }

fn line(op: Str, fields: [(Str, Str?)]) -> Text {
  var object = json.object().put("op", op)
  for (name, value) in fields {
    if value is some(given) { object = object.put(name, given) }
  }

  object.finish() + "\n"
}
