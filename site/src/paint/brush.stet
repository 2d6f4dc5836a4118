// The colors and the simple strokes that the picture is made of.
import browser
import math { tau }
import ../layout { Point }
import ../pool { Side }

pub type Pen = CanvasRenderingContext2D

pub const origin = Point { x: 0.0, y: 0.0 }

pub const ink = "#17161a"
pub const water = "#6fb7d6"
pub const porcelain = "#f6f1e6"
pub const vermilion = "#c2402a"
pub const gold = "#ffd470"

// The gray of a shade, from 0 for pure water to 1 for pure ink.
pub fn gray(shade: F64) -> Text {
  "rgb({232.0 - 216.0 * shade} {242.0 - 226.0 * shade} {246.0 - 226.0 * shade})"
}

// The ground and the lettering of a label for a dish that favors this side.
pub table label_colors(side: Side?) -> (Str, Str) {
  some(:black) => (ink, porcelain)
  some(:clear) => ("#d9f0fa", "#14506b")
  none         => ("#b9b3a6", ink)
}

pub fn trace_circle(pen: Pen, center: Point, radius: F64) {
  pen.begin_path()
  pen.arc(center.x, center.y, radius, 0, tau)
}

pub fn disc(pen: Pen, center: Point, radius: F64, color: Str) {
  trace_circle(pen, center, radius)
  pen.fill_style = color
  pen.fill()
}

// A disc that's one color out to the first radius, and blends into another at the second.
pub fn blended_disc(pen: Pen, center: Point, inner: (F64, Str), outer: (F64, Str)) {
  blend = pen.create_radial_gradient(center.x, center.y, inner.0, center.x, center.y, outer.0)
  blend.add_color_stop(0, inner.1)
  blend.add_color_stop(1, outer.1)
  trace_circle(pen, center, outer.0)
  pen.fill_style = blend
  pen.fill()
}

pub fn stroke(pen: Pen, width: F64, color: Str) {
  pen.line_width = width
  pen.stroke_style = color
  pen.stroke()
}

pub fn ring(pen: Pen, center: Point, radius: F64, width: F64, color: Str) {
  trace_circle(pen, center, radius)
  stroke(pen, width, color)
}

pub fn tablet(pen: Pen, center: Point, width: F64, height: F64, corner: F64, color: Str) {
  pen.begin_path()
  pen.round_rect(center.x - width / 2.0, center.y - height / 2.0, width, height, corner)
  pen.fill_style = color
  pen.fill()
}

pub fn write(pen: Pen, text: Str, center: Point, size: F64, color: Str) {
  pen.font =
    "600 {size}px 'Iowan Old Style', Palatino, 'Palatino Linotype', 'Times New Roman', serif"
  pen.text_align = :center
  pen.fill_style = color
  Lettering.put(pen, text, center.x, center.y + size * 0.34)
}

// All the lettering goes through this port, so that a test can read it.
pub port Lettering {
  put(pen: Pen, text: Str, x: F64, y: F64)
}

pub data OnCanvas {}

pub OnCanvas is Lettering {
  fn put(self, pen: Pen, text: Str, x: F64, y: F64) { pen.fill_text(text, x, y) }
}

// Paints with the origin at `center`, in units that make a dish's radius 100.
pub fn around(pen: Pen, center: Point, dish_radius: F64, paint: fn()) {
  pen.save()
  pen.translate(center.x, center.y)
  pen.scale(dish_radius / 100.0, dish_radius / 100.0)
  paint()
  pen.restore()
}
