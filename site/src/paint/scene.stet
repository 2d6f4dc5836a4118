// Paints the dishes and channels of a tray.
import browser
import ../layout { Layout, picture_size }
import ../tray { Move, Tray }
import ../turn { Turn, tipped_by }
import ../words
import ./brush { Pen }
import ./channel
import ./clouds { Clouds }
import ./dish
import ./marks
import ./motion { Motion }
import ./splash

// A dish with this radius on the screen has room for its label at the usual size.
const legible_pixels = 52.0

// However small the screen, a dish's letter is set at this size or more.
const letter_pixels = 10.0

pub data Scene {
  layout: Layout,
  tray: Tray,
  best_mixes: List<Int>,
  last_move: Move?,
  preview: Turn?,
}

pub fn Scene.paint(self, pen: Pen, motion: Motion, clouds: Clouds) {
  for index in @tray.dishes() { @at_dish(pen, index, () => dish.paint_shadow(pen)) }
  for index, ends in @tray.channels {
    @at_gate(pen, index, () => {
      channel.paint_shut(pen, @tray.allows(:open(index)))
      channel.paint_open(
        pen,
        motion.openings[index],
        motion.looks[ends.from],
        motion.looks[ends.to],
      )
    })
  }

  least_letter = 100.0 * in_units(pen, letter_pixels) / @layout.radius
  for index, look in motion.looks {
    @at_dish(pen, index, () => {
      dish.paint(pen, look, clouds)
      dish.paint_letter(pen, words.letter(index), least_letter)
    })

    @at_label(pen, index, () => dish.paint_figures(pen, @tray.pool(index), look))
  }

  @paint_marks(pen)
  if motion.splash is some(pour) { @at_dish(pen, pour.dish, () => splash.paint(pen, pour)) }
}

fn Scene.paint_marks(self, pen: Pen) {
  if @last_move is some(move) {
    brush.around(pen, @layout.place(move), @layout.radius, () => marks.paint_last_move(pen, move))
  }

  for index in @best_mixes {
    brush.around(pen, @layout.gate(index), @layout.radius, () => {
      marks.paint_tipping_gate(pen, tipped_by(@tray, index))
    })
  }

  preview = @preview else return
  for index in preview.reached() {
    @at_dish(pen, index, () => marks.paint_reached_dish(pen))
    @at_label(pen, index, () => marks.paint_forecast(pen, preview.pool()))
  }

  if preview.move is :open(index) { @at_gate(pen, index, () => marks.paint_aimed_gate(pen)) }
}

fn Scene.at_dish(self, pen: Pen, index: Int, paint: fn()) {
  brush.around(pen, @layout.centers[index], @layout.radius, paint)
}

// On a small screen, a label takes up more of its dish, so that it can still be read.
fn Scene.at_label(self, pen: Pen, index: Int, paint: fn()) {
  radius = in_units(pen, legible_pixels).clamp(@layout.radius, 1.5 * @layout.radius)
  brush.around(pen, @layout.centers[index], radius, paint)
}

// The channel lies along the x axis.
fn Scene.at_gate(self, pen: Pen, index: Int, paint: fn()) {
  ends = @layout.channels[index]
  brush.around(pen, @layout.gate(index), @layout.radius, () => {
    pen.rotate(@layout.centers[ends.from].angle_to(@layout.centers[ends.to]))
    paint()
  })
}

// A length on the screen, in the picture's units.
fn in_units(pen: Pen, pixels: F64) -> F64 {
  pixels * picture_size / F64(max(1, pen.canvas.client_width))
}
