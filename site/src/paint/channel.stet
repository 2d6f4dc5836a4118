// One channel, lying along the x axis with its gate at the origin. A dish's radius is 100.
import browser
import ./brush { Pen, origin }
import ./look { Look }

// Its ends are hidden under the two dishes.
const length = 84.0

// A channel to a sealed dish can never open, so it's left without a gate.
pub fn paint_shut(pen: Pen, can_open: Bool) {
  brush.tablet(pen, origin, length, 17.0, 0.0, if can_open { "#2c190ecc" } else { "#2c190e33" })
  if not can_open { return }
  brush.tablet(pen, origin, 15.0, 40.0, 5.0, "#d2ab62")
  brush.stroke(pen, 2.0, "#4a3015")
  brush.tablet(pen, origin, 3.0, 26.0, 1.5, "#f6e2ae")
}

// `opening` runs from 0 to 1, and the stream widens with it.
pub fn paint_open(pen: Pen, opening: F64, from: Look, to: Look) {
  if opening <= 0.0 { return }
  pen.scale(1, opening)
  trace_neck(pen, 62.0)
  pen.fill_style = "#ebe4d4"
  pen.fill()

  stream = pen.create_linear_gradient(-30, 0, 30, 0)
  stream.add_color_stop(0, brush.gray(from.shade))
  stream.add_color_stop(1, brush.gray(to.shade))
  trace_neck(pen, 50.0)
  pen.fill_style = stream
  pen.fill()
}

// A neck flares where it meets each dish.
fn trace_neck(pen: Pen, flare: F64) {
  pen.begin_path()
  pen.move_to(-54, -flare)
  pen.quadratic_curve_to(0, 60.0 - flare, 54, -flare)
  pen.line_to(54, flare)
  pen.quadratic_curve_to(0, flare - 60.0, -54, flare)
}
