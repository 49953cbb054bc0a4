// The color of each wavelength and each dye, lightened to show on a dark page.
import colors { Color }
import ./curves { Nanometers }
import ./optics { Dye }

data Stop { wavelength: Nanometers, rgb: [F64; 3] }

// Ultraviolet and infrared have no color, so the ends fade toward gray.
const stops: List<Stop> = [
  Stop { wavelength: 340, rgb: [150, 135, 185] },
  Stop { wavelength: 400, rgb: [170, 105, 255] },
  Stop { wavelength: 440, rgb: [105, 115, 255] },
  Stop { wavelength: 465, rgb: [60, 150, 255] },
  Stop { wavelength: 488, rgb: [20, 215, 235] },
  Stop { wavelength: 510, rgb: [40, 230, 115] },
  Stop { wavelength: 545, rgb: [150, 235, 40] },
  Stop { wavelength: 575, rgb: [250, 225, 40] },
  Stop { wavelength: 600, rgb: [255, 145, 40] },
  Stop { wavelength: 635, rgb: [255, 75, 60] },
  Stop { wavelength: 690, rgb: [235, 65, 95] },
  Stop { wavelength: 780, rgb: [170, 110, 120] },
]

pub fn color_of(wavelength: Nanometers) -> Color {
  next = stops.partition_point(stop => stop.wavelength < wavelength)
  (before, after) = (stops[max(next - 1, 0)], stops[min(next, stops.size - 1)])
  gap = curves.to_float(after.wavelength - before.wavelength)
  share = if gap == 0.0 { 0.0 } else { curves.to_float(wavelength - before.wavelength) / gap }
  mixed = List.filled_by(3, i => {
    u8((before.rgb[i] + (after.rgb[i] - before.rgb[i]) * share).round().to_int_clamped(0, 255))
  })

  colors.rgb(mixed[0], mixed[1], mixed[2])
}

// As #rrggbb, since some programs that open SVG don't know #rrggbbaa.
pub fn hex_of(wavelength: Nanometers) -> Text { "#{Int(color_of(wavelength).rgba >> 8).hex(6)}" }

// A dye has the color of its glow.
pub fn dye_color(dye: Dye) -> Text { hex_of(dye.emission.peak()) }

test "blue, green and red light look so, and invisible light still has a color" {
  (blue, green, red) = (color_of(450), color_of(520), color_of(650))
  expect blue.blue() > max(blue.red(), blue.green())
  expect green.green() > max(green.red(), green.blue())
  expect red.red() > max(red.green(), red.blue())
  expect hex_of(100) == "#9687b9" and hex_of(10_000) == "#aa6e78"
}
