// The canvas that the tray is painted on.
import browser
import ./aim
import ./layout { picture_size }
import ./paint/brush { Pen }
import ./paint/clouds { Clouds }
import ./paint/motion { Motion }
import ./paint/scene { Scene }
import ./paint/wood
import ./session
import ./targets { Targets }

// A sharper canvas than this would cost more to paint than anyone could see.
const most_pixels = 1800

live scene = Scene {
  layout: session.layout,
  tray: session.tray,
  best_mixes: session.best_mixes,
  last_move: session.turns.last()?.move,
  preview: aim.on_show,
}

// The browser wipes its canvases if the GPU restarts. The painting then starts over on new ones.
var wipes = 0

pub view Board() {
  <div class="board">
    <canvas
      key={@wipes}
      role="img"
      aria-label="A wooden tray of linked dishes"
      on.mount={await animate(element)}
    ></canvas>
    <Targets/>
  </div>
}

// The wood never changes, so it's kept on a canvas of its own, and repainted only at a new size.
fn animate(canvas: HTMLCanvasElement) {
  pen = canvas.get_context("2d") else return
  backdrop = document.create_element("canvas").get_context("2d") else return
  clouds = Clouds()
  for kept in clouds.sheets() + [canvas, backdrop.canvas] {
    kept.on_contextrestored(_ => @wipes += 1)
  }

  var motion = Motion(session.tray, session.turns)
  var last_frame: F64? = none
  loop {
    now = await Window.next_frame()
    if Window.matches_media("(prefers-reduced-motion: reduce)") {
      motion = Motion(session.tray, session.turns)
    } else {
      motion.advance(session.tray, session.turns, (now - (last_frame else now)) / 1000.0)
    }

    last_frame = now
    fit_to_screen(pen, backdrop)
    pen.clear_rect(0, 0, picture_size, picture_size)
    pen.draw_image(backdrop.canvas, 0, 0, picture_size, picture_size)
    @scene.paint(pen, motion, clouds)
  }
}

fn fit_to_screen(pen: Pen, backdrop: Pen) {
  pixels = (F64(pen.canvas.client_width) * window.device_pixel_ratio).to_int_clamped(1, most_pixels)
  if pen.canvas.width == pixels and pen.canvas.height == pixels { return }
  resize(pen, pixels)
  resize(backdrop, pixels)
  wood.paint(backdrop)
}

fn resize(pen: Pen, pixels: Int) {
  pen.canvas.width = pixels
  pen.canvas.height = pixels
  pen.scale(F64(pixels) / picture_size, F64(pixels) / picture_size)
}
