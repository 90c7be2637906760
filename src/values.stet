// What a token can stand for: a color or a size.
import colors { Color }
import json { Json }

pub type Kind = color | size
pub Kind is Json

pub type Unit = px | rem | em
pub type Amount = Decimal(4)
pub data Length { amount: Amount, unit: Unit }

// Values are compared by what they mean, so #FFF equals #ffffff, and 1.50rem equals 1.5rem.
pub type Value = color(Color) | size(Length)

pub fn Value.kind(self) -> Kind {
  claim (result is :color) == (self is :color(_))

  match self {
    :color(_) => :color
    :size(_) => :size
  }
}

pub Value is Shown {
  fn text(self) -> Text {
    match self {
      :color(color) if color.alpha() == 255 => "#{Int(color.rgba >> 8).hex(6)}"
      :color(color) => "{color}"
      :size(length) => "{length.amount.text().without_trailing_zeros()}{length.unit.name}"
    }
  }
}

pub Value is FromText {
  misfit = "must be a color such as #ffe600, or a size such as 16px"

  // A color has to be in hex, or an alias that lacks its braces, such as "red", would pass for one.
  fn read(text: Str) -> Value? {
    if text.starts_with("#") { return :color(try colors.parse(text)) }
    unit = try Unit.all.first_where(unit => text.ends_with(unit.name))
    :size(Length { amount: try Amount.read(try text.strip_suffix(unit.name)), unit })
  }
}
