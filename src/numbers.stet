// The numbers that a sample holds, which are 32-bit floats.

const negative_zero_bits = 0x8000_0000

// With no NaN and no negative zero, two numbers that tie in a sort are stored as the same bytes.
pub type Number = F32 where it.is_finite() and it.bits() != negative_zero_bits

// 0 is clear, and exactly 1 is fully opaque.
pub type Opacity = Number where 0.0 <= it <= 1.0

// Reads a decimal number as the nearest Number.
pub fn parse(text: Str) -> Number? {
  value = try text.to_f32()
  Number.of(if value == 0.0 { 0.0 } else { value })
}

// Reads an opacity. One that's written as less than 1 stays less than 1, however close it is, since
// rounding it up would discard the samples behind it.
pub fn parse_opacity(text: Str) -> Opacity? {
  value = try parse(text)
  if value != 1.0 { return Opacity.of(value) }

  // The text is within a rounding error of 1, so its digits begin 999… or 100….
  digits = significant_digits(text)
  if digits == "1" { return 1.0 }
  if digits.starts_with("9") { Opacity.of(F32(1).nextafter(0.0)) } else { none }
}

const exponent_marks = ascii_set("eE")
const padding = ascii_set("+0")

fn significant_digits(text: Str) -> Text {
  mantissa = text[..text.find_in(exponent_marks) else text.size]
  mantissa.replace(".", "").trim_chars(padding)
}
