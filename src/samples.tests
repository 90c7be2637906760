// Small design systems and components that several tests start from.
import json
import ./catalog { Catalog }
import ./drafts { Draft }
import ./edit_lines { add_theme, add_token, set_value }
import ./edits { Edit }

// natal inherits from dark, and dark from base.
pub const marketplace: Text = add_theme("dark")
  + add_theme("natal", parent: "dark")
  + add_token("text", "color", `{black}`)
  + add_token("surface", "color", `{white}`)
  + add_token("black", "color", "#000")
  + add_token("white", "color", "#fff")
  + add_token("gap", "size", "16px")
  + set_value("text", `{white}`, theme: "dark")
  + set_value("surface", `{black}`, theme: "dark")
  + set_value("black", "#030", theme: "natal")

// Text on the page has a ratio of 21.00 in natal, and 2.84 elsewhere.
pub const pale_text: Text = add_token("text", "color", "#999")
  + add_token("page", "color", "#fff")
  + add_token("accent", "color", "#c00")
  + add_theme("natal")
  + add_theme("noite")
  + set_value("text", "#000", theme: "natal")

// Text on the page has a ratio of 4.47, just short of the card's minimum.
pub const gray_text: Text = add_token("text", "color", "#777777")
  + add_token("page", "color", "#fff")
  + add_token("gap", "size", "16px")

pub const strict_card: Str =
  `{"name":"Card","pairs":[{"text":"text","background":"page","minimum":4.5}]}`

// Makes a JSON list of what has an item on each line, as edits do.
pub fn as_list(lines: Str) -> Text { "[{lines.lines().join(",")}]" }

pub fn drafted(before: Catalog, lines: Str) -> Draft {
  edits.apply(before, json.decode_strict<List<Edit>>(as_list(lines)))
}

pub fn edited(before: Catalog, lines: Str) -> Catalog { drafted(before, lines).catalog }

pub fn sample() -> Catalog { edited(Catalog.new(), marketplace) }

pub const card: Str =
  `{"name":"Card","pairs":[{"text":"text","background":"surface"}],"sizes":["gap"]}`

// An edit that fits the marketplace, and harms nothing.
pub const wider: Text = set_value("gap", "20px")

// Adds `themes`, which is JSON, to a registration that has none.
pub fn in_themes(registration: Str, themes: Str) -> Text {
  registration.trim_suffix("}") + `,"themes":` + themes + "}"
}

// Red exists only in natal, and in natal's child noite.
pub const seasonal_red: Text = add_token("white", "color", "#fff")
  + add_theme("dark")
  + add_theme("natal")
  + add_theme("noite", parent: "natal")
  + add_token("red", "color")
  + set_value("red", "#cc0000", theme: "natal")
  + set_value("red", "#ff0000", theme: "noite")

pub const red_banner: Str = `{"name":"Banner","pairs":[{"text":"white","background":"red"}]}`
