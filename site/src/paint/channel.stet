// One channel, lying along the x axis with its gate at the origin. A dish's radius is 100.
import browser
import ./brush { Pen, origin }

// Its ends are hidden under the two dishes.
const length = 84.0

// A channel to a sealed dish can never open, so it's left without a gate.
pub fn paint_shut(pen: Pen, can_open: Bool) {
  brush.tablet(pen, origin, length, 17.0, 0.0, if can_open { "#2c190ecc" } else { "#2c190e33" })
  if not can_open { return }
  brush.tablet(pen, origin, 15.0, 40.0, 5.0, "#d2ab62")
  brush.stroke(pen, 2.0, "#4a3015")
  brush.tablet(pen, origin, 3.0, 26.0, 1.5, "#f6e2ae")
}

pub fn paint_open(pen: Pen, shade: F64) {
  brush.tablet(pen, origin, length, 62.0, 0.0, "#e6decc")
  brush.tablet(pen, origin, length, 42.0, 0.0, brush.gray(shade))
}
