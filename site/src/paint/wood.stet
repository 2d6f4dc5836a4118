// The round wooden tray that everything stands on.
import browser
import random
import ../layout { Point, middle }
import ./brush { Pen }

pub fn paint(pen: Pen) {
  shadow = Point { x: middle.x, y: middle.y + 7.0 }
  brush.blended_disc(pen, shadow, (470.0, "#2a1a0c88"), (493.0, "#2a1a0c00"))
  brush.blended_disc(pen, middle, (60.0, "#96673f"), (482.0, "#6b4428"))
  paint_grain(pen)

  // The raised lip casts a shadow inward.
  brush.blended_disc(pen, middle, (432.0, "#1e100600"), (466.0, "#1e100677"))
  brush.ring(pen, middle, 473.0, 19.0, "#38221a")
  brush.ring(pen, middle, 474.0, 6.0, "#4c3024")
  brush.ring(pen, middle, 464.0, 1.5, "#c9a05c")
}

fn paint_grain(pen: Pen) {
  var chance = random.new(5)
  pen.save()
  brush.trace_circle(pen, middle, 470.0)
  pen.clip()
  for _ in 0..260 {
    height = chance.float() * 1040.0 - 20.0
    pen.begin_path()
    for step in 0..=40 {
      x = F64(step) * 25.0
      wave = 16.0 * (x / 210.0 + height / 130.0).sin() + 4.0 * (x / 67.0 - height / 45.0).sin()
      pen.line_to(x, height + wave)
    }

    color = if chance.chance(0.7) { "#2a140616" } else { "#f0c8900e" }
    brush.stroke(pen, 0.6 + chance.float() * 3.0, color)
  }

  pen.restore()
}
