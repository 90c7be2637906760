fn ratio_of(text: Str, background: Str) -> Ratio? {
  ratio(try colors.parse(text), try colors.parse(background))
}

test "well-known ratios" {
  expect ratio_of("#000", "#fff") == 21 and ratio_of("#fff", "#000") == 21
  expect ratio_of("#3483fa", "#3483fa") == 1
  expect ratio_of("#767676", "#fff") == 4.54 and ratio_of("#777", "#fff") == 4.47
  expect ratio_of("#f00", "#fff") == 3.99 and ratio_of("#00f", "#fff") == 8.59
}

test "translucent text is painted first, and a translucent background can't be measured" {
  expect ratio_of("#00000088", "#fff") == ratio_of("#777", "#fff")
  expect ratio_of("#0000", "#fff") == 1
  expect ratio_of("#000", "#fffffffe") is none
}

fn ratio_on(text: Str, background: Str, surface: Str) -> Ratio? {
  ratio(try colors.parse(text), backdrop(try colors.parse(background), colors.parse(surface)))
}

test "a background is painted over its surface, and then the text over that" {
  expect ratio_on("#fff", "#00000088", "#fff") == ratio_of("#fff", "#777")
  expect ratio_on("#00000088", "#ff000080", "#00f") == ratio_of("#00000088", "#80007f")
  expect ratio_on("#000", "#0000", "#fff") == 21
}

test "an opaque background hides its surface, and two translucent ones can't be measured" {
  expect ratio_on("#000", "#fff", each("#000", "#0008", "#0000")) == 21
  expect ratio_on("#000", "#fffffffe", "#fffffffe") is none
}

test "a ratio that equals the threshold isn't below it" {
  expect not is_below(4.5, 4.5) and is_below(4.49, 4.5) and is_below(none, 1)
}

// WCAG's formula, word for word.
fn plain_luminance(channels: [u8]) -> F64 {
  linear = channels.map(channel => {
    c = F64(channel) / 255.0
    if c <= 0.04045 { c / 12.92 } else { ((c + 0.055) / 1.055).pow(2.4) }
  })

  0.2126 * linear[0] + 0.7152 * linear[1] + 0.0722 * linear[2]
}

test "translucent text takes each channel from its own background" {
  expect ratio_of("#ff000080", "#00f") == ratio_of("#80007f", "#00f")
  expect ratio_of("#ffffff33", "#000") == ratio_of("#333", "#000")
  expect ratio_of("#2d3277cc", "#ffe600") == ratio_of("#57565f", "#ffe600")
}

fn expect_formula(text: [u8; 3], alpha: u8, back: [u8; 3]) {
  opacity = F64(alpha) / 255.0
  seen = [0, 1, 2].map(i => {
    mixed = F64(back[i]) + opacity * (F64(text[i]) - F64(back[i]))
    u8(mixed.round().to_int() else panic("it's between two channels"))
  })

  (a, b) = (plain_luminance(seen) + 0.05, plain_luminance(back) + 0.05)
  exact = 100.0 * if a > b { a / b } else { b / a }
  ink = colors.rgb(text[0], text[1], text[2]).with_alpha(alpha)
  found = ratio(ink, colors.rgb(back[0], back[1], back[2]))
  expect found is some(rounded) and exact - 1.000001 < F64(rounded.units) < exact + 0.000001
}

test "any two colors agree with the formula, rounded down" (text: [u8; 3], back: [u8; 3]) {
  expect_formula(text, 255, back)
}

test "so does text of every opacity" (text: [u8; 3], back: [u8; 3]) {
  for alpha in 0..255 { expect_formula(text, u8(alpha), back) }
}
