// Paints the dishes and channels of a tray.
import browser
import ../layout { Layout }
import ../tray { Tray }
import ../words
import ./brush { Pen }
import ./channel
import ./dish
import ./look { Look }

pub data Scene { layout: Layout, tray: Tray }

pub fn Scene.paint(self, pen: Pen) {
  for center in @layout.centers {
    brush.around(pen, center, @layout.radius, () => dish.paint_shadow(pen))
  }

  for index in 0..@layout.channels.size {
    brush.around(pen, @layout.gate(index), @layout.radius, () => @paint_channel(pen, index))
  }

  for index, center in @layout.centers {
    brush.around(pen, center, @layout.radius, () => @paint_dish(pen, index))
  }
}

fn Scene.paint_channel(self, pen: Pen, index: Int) {
  ends = @layout.channels[index]
  pen.rotate(@layout.centers[ends.from].angle_to(@layout.centers[ends.to]))
  if @tray.are_joined(ends.from, ends.to) {
    channel.paint_open(pen, Look(@tray.pool(ends.from)).shade)
  } else {
    channel.paint_shut(pen, @tray.allows(:open(index)))
  }
}

fn Scene.paint_dish(self, pen: Pen, index: Int) {
  pool = @tray.pool(index)
  dish.paint(pen, Look(pool), words.letter(index))
  if pool.is_sealed() { dish.paint_seal(pen, pool) } else { dish.paint_label(pen, pool) }
}
