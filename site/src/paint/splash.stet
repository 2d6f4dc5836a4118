// A pour, over a dish that has its center at the origin and a radius of 100.
import browser
import math { tau }
import ../layout { Point }
import ./brush { Pen, origin }
import ./motion { Splash }

pub fn paint(pen: Pen, splash: Splash) {
  match splash.side {
    :black => {
      paint_ripples(pen, splash.progress, brush.ink)
      paint_ink_stick(pen, splash.progress)
    }
    :clear => {
      paint_ripples(pen, splash.progress, "#a8dcf2")
      paint_drop(pen, splash.progress)
    }
  }
}

fn paint_ripples(pen: Pen, progress: F64, color: Str) {
  for start in [0.2, 0.35, 0.5] {
    spread = (progress - start) * 2.0
    if not (0.0 < spread < 1.0) { continue }
    pen.global_alpha = 1.0 - spread
    brush.ring(pen, origin, 16.0 + 60.0 * spread.sqrt(), 6.0 - 4.0 * spread, color)
  }
}

// The stick goes twice round the dish.
fn paint_ink_stick(pen: Pen, progress: F64) {
  angle = 2.0 * tau * progress
  pen.global_alpha = min(1.0, 7.0 * min(progress, 1.0 - progress))
  pen.translate(30.0 * angle.cos(), 24.0 * angle.sin())
  pen.rotate(0.5)
  brush.tablet(pen, Point { x: 9.0, y: -48.0 }, 36.0, 116.0, 8.0, "#0004")
  brush.tablet(pen, Point { x: 0.0, y: -52.0 }, 34.0, 120.0, 4.0, "#211f24")
  brush.stroke(pen, 1.5, "#6a6570")
  brush.ring(pen, Point { x: 0.0, y: -92.0 }, 8.0, 2.5, brush.gold)
  brush.tablet(pen, Point { x: 0.0, y: -54.0 }, 3.0, 44.0, 1.5, brush.gold)
}

// The drop shrinks as it falls away from the eye, and lands as the first ripple starts.
fn paint_drop(pen: Pen, progress: F64) {
  fall = progress / 0.2
  if fall >= 1.0 { return }
  height = 1.0 - fall * fall
  radius = 14.0 + 20.0 * height
  pen.global_alpha = min(1.0, 3.0 * fall)
  pen.translate(0, -90.0 * height)
  brush.blended_disc(pen, origin, (0.0, "#e4f5fc"), (radius, brush.water))
  brush.disc(pen, Point { x: -0.3 * radius, y: -0.35 * radius }, 0.2 * radius, "white")
}
