// The colors of the sky and of the light, from dawn to dusk.
import ../rules/day { dusk }
import ./color { Color, between, rgb }

// `lamps` is the share of windows that are lit.
pub data Daylight { zenith: Color, horizon: Color, sunlight: Color, shade: Color, lamps: F64 }

// These are evenly spaced through the day.
table Phase | zenith: Int | horizon: Int | sunlight: Int | shade: Int | lamps: F64 {
  dawn      | 0x353c7a    | 0xf59f86     | 0xf7b9a0      | 0x62639c   | 0.4
  morning   | 0x6aa5dc    | 0xffe2bc     | 0xfff0d6      | 0xa09cc4   | 0.0
  forenoon  | 0x519ce0    | 0xd9ecf2     | 0xfffaec      | 0xb2a8c8   | 0.0
  noon      | 0x3f92e0    | 0xc8e8f8     | 0xfffffa      | 0xbfb0cc   | 0.0
  afternoon | 0x5594d4    | 0xf3e6c8     | 0xfff3d8      | 0xb2a2c4   | 0.0
  evening   | 0x64619f    | 0xffb06a     | 0xffd9a6      | 0x8c7fb4   | 0.25
  dusk      | 0x191a48    | 0xd8605c     | 0xe8977c      | 0x5d559c   | 0.8
}

pub fn at(time: F64) -> Daylight {
  position = time / F64(dusk) * F64(Phase.all.size - 1)
  index = position.floor().to_int_clamped(0, Phase.all.size - 2)
  (before, after, share) = (Phase.all[index], Phase.all[index + 1], position - F64(index))
  Daylight {
    zenith: rgb(before.zenith).mixed(rgb(after.zenith), share),
    horizon: rgb(before.horizon).mixed(rgb(after.horizon), share),
    sunlight: rgb(before.sunlight).mixed(rgb(after.sunlight), share),
    shade: rgb(before.shade).mixed(rgb(after.shade), share),
    lamps: between(before.lamps, after.lamps, share),
  }
}

// How a surface looks, where `exposure` runs from 0 in the shade to 1 in full sun.
pub fn Daylight.on(self, surface: Color, exposure: F64) -> Text {
  // Shadows take on some of the sky's color, which keeps them from looking muddy.
  surface.lit_by(@shade.mixed(@sunlight, exposure)).mixed(@zenith, 0.1 * (1.0 - exposure)).css()
}
