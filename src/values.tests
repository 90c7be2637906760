fn spelled(text: Str) -> Text? { "{try Value.read(text)}" }

test "a value has one spelling" {
  expect spelled("#FFE600") == "#ffe600" and spelled("#00f") == "#0000ff"
  expect spelled("#000000ff") == "#000000" and spelled("#0008") == "#00000088"
  expect spelled("16px") == "16px" and spelled("100px") == "100px" and spelled("-0.0px") == "0px"
  expect spelled("1.50rem") == "1.5rem" and spelled("-0.0125em") == "-0.0125em"
}

test "anything else isn't a value" {
  text = each(
    "",
    "#",
    "#12345",
    "#ggg",
    "red",
    "rgb(0 0 0)",
    "16",
    "px",
    "16 px",
    "16pt",
    "1,5rem",
    "0.00001em",
    "99999999999999999999px",
    " #fff",
    "#fff ",
  )
  expect Value.read(text) is none
}

test "any color reads back" (red: u8, green: u8, blue: u8, alpha: u8) {
  value = Value.color(colors.rgb(red, green, blue).with_alpha(alpha))
  expect Value.read("{value}") == value
}

test "any size reads back" (length: Length) {
  value = Value.size(length)
  expect Value.read("{value}") == value
}
