// A small design system that several tests start from.
import json
import ./catalog { Catalog }
import ./drafts { Draft }
import ./edits { Edit }

// natal inherits from dark, and dark from base.
pub const marketplace: Str = `
  {"op":"add_theme","theme":"dark"}
  {"op":"add_theme","theme":"natal","parent":"dark"}
  {"op":"add_token","token":"text","kind":"color","value":"{black}"}
  {"op":"add_token","token":"surface","kind":"color","value":"{white}"}
  {"op":"add_token","token":"black","kind":"color","value":"#000"}
  {"op":"add_token","token":"white","kind":"color","value":"#fff"}
  {"op":"add_token","token":"gap","kind":"size","value":"16px"}
  {"op":"set_value","token":"text","theme":"dark","value":"{white}"}
  {"op":"set_value","token":"surface","theme":"dark","value":"{black}"}
  {"op":"set_value","token":"black","theme":"natal","value":"#030"}
  `

// Text on the page has a ratio of 21.00 in natal, and 2.84 elsewhere.
pub const pale_text: Str = `
  {"op":"add_token","token":"text","kind":"color","value":"#999"}
  {"op":"add_token","token":"page","kind":"color","value":"#fff"}
  {"op":"add_token","token":"accent","kind":"color","value":"#c00"}
  {"op":"add_theme","theme":"natal"}
  {"op":"add_theme","theme":"noite"}
  {"op":"set_value","token":"text","theme":"natal","value":"#000"}
  `

// Text on the page has a ratio of 4.47, just short of the card's minimum.
pub const gray_text: Str = `
  {"op":"add_token","token":"text","kind":"color","value":"#777777"}
  {"op":"add_token","token":"page","kind":"color","value":"#fff"}
  {"op":"add_token","token":"gap","kind":"size","value":"16px"}
  `

pub const strict_card: Str =
  `{"name":"Card","pairs":[{"text":"text","background":"page","minimum":4.5}]}`

// Tests write one edit on each line.
pub fn as_list(lines: Str) -> Text { "[{lines.lines().join(",")}]" }

pub fn drafted(before: Catalog, lines: Str) -> Draft {
  edits.apply(before, json.decode_strict<List<Edit>>(as_list(lines)))
}

pub fn edited(before: Catalog, lines: Str) -> Catalog { drafted(before, lines).catalog }

pub fn sample() -> Catalog { edited(Catalog.new(), marketplace) }

pub const card: Str =
  `{"name":"Card","pairs":[{"text":"text","background":"surface"}],"sizes":["gap"]}`
