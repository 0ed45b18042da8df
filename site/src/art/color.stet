// A color is written as in CSS, such as 0xff8800.
pub type Color = u32

fn channel(color: Color, shift: u32) -> F64 { F64((color >> shift) & 0xff) }

pub fn mix(from: Color, to: Color, share: F64) -> Color {
  var mixed: u32 = 0
  for shift in [u32(0), 8, 16] {
    level = channel(from, shift) * (1.0 - share) + channel(to, shift) * share
    mixed |= u32(level.round().to_int_clamped(0, 255)) << shift
  }

  mixed
}

pub fn css(color: Color, opacity: F64 = 1.0) -> Text {
  "#{color.hex(6)}{(opacity * 255.0).to_int_clamped(0, 255).hex(2)}"
}
