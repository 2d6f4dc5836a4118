// Paints the dishes and channels of a tray.
import browser
import ../layout { Layout }
import ../tray { Tray }
import ../words
import ./brush { Pen }
import ./channel
import ./clouds { Clouds }
import ./dish
import ./motion { Motion }
import ./splash

pub data Scene { layout: Layout, tray: Tray }

pub fn Scene.paint(self, pen: Pen, motion: Motion, clouds: Clouds) {
  for index in @tray.dishes() { @at_dish(pen, index, () => dish.paint_shadow(pen)) }
  for index, ends in @tray.channels {
    @at_gate(pen, index, () => {
      channel.paint_shut(pen, @tray.allows(:open(index)))
      channel.paint_open(
        pen,
        motion.openings[index],
        motion.looks[ends.from],
        motion.looks[ends.to],
      )
    })
  }

  for index, look in motion.looks {
    @at_dish(
      pen,
      index,
      () => dish.paint(pen, @tray.pool(index), words.letter(index), look, clouds),
    )
  }

  if motion.splash is some(pour) { @at_dish(pen, pour.dish, () => splash.paint(pen, pour)) }
}

fn Scene.at_dish(self, pen: Pen, index: Int, paint: fn()) {
  brush.around(pen, @layout.centers[index], @layout.radius, paint)
}

// The channel lies along the x axis.
fn Scene.at_gate(self, pen: Pen, index: Int, paint: fn()) {
  ends = @layout.channels[index]
  brush.around(pen, @layout.gate(index), @layout.radius, () => {
    pen.rotate(@layout.centers[ends.from].angle_to(@layout.centers[ends.to]))
    paint()
  })
}
