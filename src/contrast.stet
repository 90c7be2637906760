// The contrast of text on a background, as WCAG 2 defines it.
import colors { Color }

pub type Hundredths = Decimal(2)
pub type Ratio = Hundredths where 1 <= it <= 21

// It's rounded down, so that 4.499 doesn't pass for 4.5. It's none if the background is
// translucent, since the answer then depends on what's behind that.
pub fn ratio(text: Color, background: Color) -> Ratio? {
  claim never panics
  claim (result is none) == (background.alpha() != 255)

  // Text that can't be seen never passes for readable.
  claim if result is some(found) and (text.alpha() == 0 or text == background) { found == 1 }

  if background.alpha() != 255 { return none }
  (ink, paper) = (luminance(painted_over(text, background)), luminance(background))
  Hundredths.units(100 * (max(ink, paper) + flare) / (min(ink, paper) + flare))
}

// The color that text is read against. It's left translucent unless the surface is opaque.
pub fn backdrop(background: Color, surface: Color?) -> Color {
  claim never panics
  claim (result.alpha() == 255) == (background.alpha() == 255 or surface?.alpha() == 255)
  claim if background.alpha() == 255 { result == background }

  below = surface else return background
  if background.alpha() == 255 or below.alpha() != 255 { return background }
  painted_over(background, below)
}

// What can't be measured isn't known to be readable.
pub fn is_below(measured: Ratio?, threshold: Ratio) -> Bool {
  claim result == not (measured is some(known) and known >= threshold)

  (measured else return true) < threshold
}

// Light is counted in integers, so that white on black is exactly 21.
const full_light = 1_000_000_000_000
const flare = full_light * 500  // 0.05 of white's luminance

type Light = Int where 0 <= it <= full_light

const light: List<Light> = List.filled_by(256, channel => {
  linear = colors.srgb_to_linear(F64(channel) / 255.0)
  Light((linear * F64(full_light)).round().to_int() else panic("it's at most full_light"))
})

fn luminance(color: Color) -> Int {
  2126 * light[color.red()] + 7152 * light[color.green()] + 722 * light[color.blue()]
}

// Blends the sRGB channels, as a browser does.
fn painted_over(top: Color, below: Color) -> Color {
  claim if top.alpha() == 0 or top == below {
    result.red() == below.red()
      and result.green() == below.green()
      and result.blue() == below.blue()
  }

  alpha = top.alpha()
  colors.rgb(
    blend(top.red(), below.red(), alpha),
    blend(top.green(), below.green(), alpha),
    blend(top.blue(), below.blue(), alpha),
  )
}

fn blend(top: u8, below: u8, alpha: u8) -> u8 {
  // It's the exact mix, rounded to the nearest.
  claim -127 <= 255 * result - (top * alpha + below * (255 - alpha)) <= 127
  claim if alpha == 0 or top == below { result == below }

  u8((Int(top) * alpha + Int(below) * (255 - alpha) + 127) / 255)
}
