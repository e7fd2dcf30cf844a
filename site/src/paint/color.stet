pub data Color { red: F64, green: F64, blue: F64 }

pub fn rgb(code: Int) -> Color {
  Color { red: F64(code >> 16), green: F64((code >> 8) & 255), blue: F64(code & 255) }
}

pub fn between(from: F64, to: F64, share: F64) -> F64 { from + (to - from) * share }

pub fn Color.mixed(self, other: Color, share: F64) -> Color {
  Color {
    red: between(@red, other.red, share),
    green: between(@green, other.green, share),
    blue: between(@blue, other.blue, share),
  }
}

// How a surface of this color looks in a colored light.
pub fn Color.lit_by(self, light: Color) -> Color {
  Color {
    red: @red * light.red / 255.0,
    green: @green * light.green / 255.0,
    blue: @blue * light.blue / 255.0,
  }
}

pub fn Color.css(self, opacity: F64 = 1.0) -> Text {
  "rgb({@red.round()} {@green.round()} {@blue.round()} / {opacity})"
}
