// Clouds are sheets of marbled wisps, which turn over one another at different speeds.
import browser
import extra/perlin
import ./brush { Pen }

const sheet_pixels = 176

pub type Clouds { ink: HTMLCanvasElement, light: HTMLCanvasElement, water: HTMLCanvasElement }

pub fn Clouds.new() -> Clouds {
  Clouds {
    ink: sheet(3, [12, 12, 18]),
    light: sheet(11, [240, 247, 250]),
    water: sheet(29, [96, 170, 204]),
  }
}

pub fn Clouds.sheets(self) -> List<HTMLCanvasElement> { [@ink, @light, @water] }

// Paints over a disc of liquid at the origin. Pure ink has only a sheen, and pure water no ink.
pub fn Clouds.paint(self, pen: Pen, radius: F64, shade: F64, spin: F64, strength: F64) {
  darkness = min(1.0, shade * 2.4) * strength
  paint_sheet(pen, @water, radius, spin * 0.8, (1.0 - shade) * 0.55 * strength)
  paint_sheet(pen, @ink, radius, spin * 0.45 + 2.0, darkness * shade * 0.7)
  paint_sheet(pen, @light, radius, spin * -0.35, min(1.0, 0.17 + (1.0 - shade) * 1.4) * strength)
  paint_sheet(pen, @ink, radius, spin, darkness * 0.85)
}

fn paint_sheet(pen: Pen, wisps: HTMLCanvasElement, radius: F64, angle: F64, opacity: F64) {
  if opacity <= 0.0 { return }
  pen.save()
  pen.rotate(angle)
  pen.global_alpha = opacity
  pen.draw_image(wisps, -radius, -radius, 2.0 * radius, 2.0 * radius)
  pen.restore()
}

fn sheet(seed: u64, color: [u8]) -> HTMLCanvasElement {
  noise = perlin.Noise { grid_spacing: 2.4, seed, octaves: 3 }
  var pixels = List<u8>()
  for row in 0..sheet_pixels {
    for column in 0..sheet_pixels {
      pixels.extend(color)
      pixels.push(u8((255.0 * density(noise, across(column), across(row))).to_int_clamped(0, 255)))
    }
  }

  canvas = document.create_element("canvas")
  canvas.width = sheet_pixels
  canvas.height = sheet_pixels
  pen = canvas.get_context("2d") else return canvas
  pen.put_image_data(ImageData(Uint8ClampedArray(pixels), sheet_pixels), 0, 0)
  canvas
}

// A pixel's position, from -1 to 1.
fn across(pixel: Int) -> F64 { (2.0 * F64(pixel) + 1.0) / F64(sheet_pixels) - 1.0 }

// The noise is wound into a spiral and bent by more noise. Its contours then look like threads of
// ink, and its peaks like billows.
fn density(noise: perlin.Noise, x: F64, y: F64) -> F64 {
  distance = x.hypot(y)
  if distance >= 1.0 { return 0.0 }
  angle = y.atan2(x) + 2.6 * distance
  (u, v) = (distance * angle.cos(), distance * angle.sin())
  height = noise.sample(u + 0.45 * noise.sample(u + 7.0, v), v + 0.45 * noise.sample(u, v + 7.0))
  billow = (height * 2.0).clamp(0.0, 1.0)
  thread = max(0.0, 1.0 - (height + 0.12).abs() * 9.0)
  min(1.0, billow + 0.55 * thread) * min(1.0, (1.0 - distance) * 25.0)
}
