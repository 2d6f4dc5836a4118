// Marks that are laid over a dish or a gate, which is at the origin. A dish's radius is 100.
import browser
import ../layout { Point }
import ../pool { Pool }
import ../tray { Move }
import ./brush { Lettering, Pen, origin }

pub fn paint_reached_dish(pen: Pen) { brush.ring(pen, origin, 104.0, 6.0, brush.gold) }

// Tags a dish with the shade that a move would give it.
pub fn paint_forecast(pen: Pen, pool: Pool) {
  (ground, lettering) = brush.label_colors(pool.leader())
  text = "{if pool.is_sealed() { "seals" } else { "→" }} {pool.shade().written()}"
  tag = Point { x: 0.0, y: 56.0 }
  brush.tablet(pen, tag, 18.0 + 12.0 * F64(text.size), 36.0, 18.0, ground)
  brush.stroke(pen, 3.0, brush.gold)
  brush.write(pen, text, tag, 26.0, lettering)
}

pub fn paint_aimed_gate(pen: Pen) { brush.ring(pen, origin, 28.0, 6.0, brush.gold) }

// A gate that would tip several dishes glows, and says how many.
pub fn paint_tipping_gate(pen: Pen, dishes: Int) {
  claim Lettering.put(text: "{dishes}") called and Lettering.put.calls.size == 1

  brush.blended_disc(pen, origin, (18.0, "{brush.gold}ee"), (52.0, "{brush.gold}00"))
  brush.disc(pen, origin, 23.0, brush.vermilion)
  brush.write(pen, "{dishes}", origin, 32.0, "white")
}

pub fn paint_last_move(pen: Pen, move: Move) {
  radius = if move is :pour(_) { 102.0 } else { 12.0 }
  brush.ring(pen, origin, radius, 4.0, "#e8603f")
}
