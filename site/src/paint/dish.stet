// One dish, with its center at the origin and a radius of 100.
import browser
import math { tau }
import ../layout { Point }
import ../pool { Pool, capacity }
import ../words
import ./brush { Lettering, Pen, origin }
import ./clouds { Clouds }
import ./look { Look }

const well_radius = 77.0
const gauge_radius = 88.0

// The gauge leaves this angle free on each side of the top, for the dish's letter.
const gauge_gap = 0.2
const measure_angle = (tau - 2.0 * gauge_gap) / F64(capacity)

// A letter of this size fits on the rim.
const letter_size = 22.0

// No label or seal reaches this high, even when it's enlarged for a small screen.
const seal_reach = 70.0

pub fn paint_shadow(pen: Pen) {
  brush.blended_disc(pen, Point { x: 3.0, y: 8.0 }, (86.0, "#160a02aa"), (114.0, "#160a0200"))
}

pub fn paint(pen: Pen, look: Look, clouds: Clouds) {
  brush.blended_disc(pen, origin, (95.0, brush.porcelain), (100.0, "#cfc5b0"))
  brush.blended_disc(pen, origin, (52.0, "#efe9db"), (well_radius, "#d3cab6"))
  paint_liquid(pen, look, clouds)
  paint_gauge(pen, look)
}

// A letter that has to be larger than the rim gets a tab to stand on, and grows outward.
pub fn paint_letter(pen: Pen, letter: Str, least_size: F64) {
  size = max(letter_size, least_size)
  center = Point { x: 0.0, y: -max(87.5, seal_reach + size / 2.0) }
  if size > letter_size { brush.disc(pen, center, 0.58 * size, brush.porcelain) }
  brush.write(pen, letter, center, size, "#5a4632")
}

// The label gives way to a seal as the last clouds settle.
pub fn paint_figures(pen: Pen, pool: Pool, look: Look) {
  pressed = (look.glaze - 0.8) / 0.2
  if look.glaze < 1.0 { paint_label(pen, pool) }
  if pressed > 0.0 { paint_seal(pen, pool, min(pressed, 1.0)) }
}

// The dish is a shallow bowl, so its liquid spreads as it rises.
fn paint_liquid(pen: Pen, look: Look, clouds: Clouds) {
  radius = well_radius * (0.78 + 0.22 * (look.ink + look.water) / F64(capacity))
  brush.disc(pen, origin, radius, brush.gray(look.shade))
  clouds.paint(pen, radius, look.shade, look.spin, 1.0 - look.glaze)
  brush.blended_disc(pen, origin, (radius - 9.0, "#10182000"), (radius, "#10182044"))

  // A window is reflected at the upper left.
  pen.begin_path()
  pen.arc(0, 0, radius - 7.0, 0.56 * tau, 0.67 * tau)
  brush.stroke(pen, 3.0, "#ffffff66")
}

// Ink runs down the left of the rim, and water down the right. In a full dish they meet, and the
// one that has passed the bottom is the greater.
fn paint_gauge(pen: Pen, look: Look) {
  full = F64(capacity)
  paint_band(pen, 0.0, full, "#e2dac7")
  paint_band(pen, 0.0, look.water, brush.water)
  paint_band(pen, full - look.ink, full, brush.ink)
  for mark in 1..capacity {
    paint_band(pen, F64(mark) - 0.02, F64(mark) + 0.02, brush.porcelain)
  }
}

// `from` and `to` are in measures, clockwise from the top.
fn paint_band(pen: Pen, from: F64, to: F64, color: Str) {
  start = gauge_gap - tau / 4.0
  pen.begin_path()
  pen.arc(0, 0, gauge_radius, start + from * measure_angle, start + to * measure_angle)
  brush.stroke(pen, 11.0, color)
}

// Gives the exact shade, and under it the measures by which one side leads.
fn paint_label(pen: Pen, pool: Pool) {
  spec lead = if pool.ink == pool.water { "even" } else { "+{(pool.ink - pool.water).abs()}" }
  claim Lettering.put(text: pool.exact_shade()) called and Lettering.put(text: lead) called
  claim Lettering.put.calls.size == 2

  (ground, lettering) = brush.label_colors(pool.leader())
  shade = pool.shade().written()
  brush.tablet(pen, origin, max(62.0, 14.0 + 14.0 * F64(shade.size)), 62.0, 31.0, ground)
  brush.stroke(pen, 1.2, "{lettering}88")
  brush.write(pen, shade, Point { x: 0.0, y: -8.0 }, 28.0, lettering)
  brush.write(pen, words.lead(pool), Point { x: 0.0, y: 15.0 }, 21.0, lettering)
}

fn paint_seal(pen: Pen, pool: Pool, pressed: F64) {
  claim Lettering.put(text: pool.exact_shade()) called
  claim if pool.ink > pool.water { Lettering.put(text: "Black") called }
  claim if pool.ink < pool.water { Lettering.put(text: "Clear") called }
  claim if pool.ink == pool.water { Lettering.put(text: "Neither") called }
  claim Lettering.put.calls.size == 2

  (ground, lettering) = brush.label_colors(pool.leader())
  owner = pool.leader()?.title else "Neither"
  pen.global_alpha = pressed
  pen.scale(2.0 - pressed, 2.0 - pressed)
  pen.rotate(-0.09)
  brush.tablet(pen, origin, 88.0, 82.0, 9.0, brush.vermilion)
  brush.tablet(pen, origin, 76.0, 70.0, 4.0, ground)
  brush.write(pen, pool.shade().written(), Point { x: 0.0, y: -12.0 }, 28.0, lettering)
  brush.write(pen, owner, Point { x: 0.0, y: 16.0 }, 20.0, lettering)
}
