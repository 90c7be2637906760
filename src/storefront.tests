// The scene that the tests of contrast share: a hero, a caption and a tinted chip, in base and
// dark. Each has a minimum, and only the caption in dark is below it.
import ./edit_lines { add_theme, add_token, set_value }
import ./scenes { with_release }

pub const brand: Text = add_token("white", "color", "#fff")
  + add_token("page", "color", "#fff")
  + add_token("blue", "color", "#3483fa")
  + add_token("gray", "color", "#767676")
  + add_token("tint", "color", "#3483fa1a")
  + add_theme("dark")
  + set_value("page", "#1a1a1a", theme: "dark")

pub const hero: Str = `{"name":"Hero","pairs":[{"text":"white","background":"blue","minimum":3}]}`

pub const caption: Str =
  `{"name":"Caption","pairs":[{"text":"gray","background":"page","minimum":4.5}]}`

pub const chip: Str =
  `{"name":"Chip","pairs":[{"text":"blue","background":"tint","surface":"page","minimum":3}]}`

// They get the ids 1, 2 and 3.
pub fn with_storefront(scene: fn()) { with_release(brand, [hero, caption, chip], scene) }

// This takes the chip below its minimum in base, and `paler_chip` is the regression.
pub const paler: Text = set_value("blue", "#4a90fa")

pub const paler_chip: Str = `{"theme":"base","component":"Chip","text":"blue","background":"tint","surface":"page","minimum":3.00,"ratio":2.79,"ratio_before":3.22,"is_worse":true}`

pub const add_natal: Text = add_theme("natal", parent: "dark")
