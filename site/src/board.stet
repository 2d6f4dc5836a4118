// The canvas that the tray is painted on.
import browser
import ./layout { picture_size }
import ./paint/brush { Pen }
import ./paint/scene { Scene }
import ./paint/wood
import ./session
import ./targets { Targets }

// A sharper canvas than this would cost more to paint than anyone could see.
const most_pixels = 1800

live scene = Scene { layout: session.layout, tray: session.tray }

pub view Board() {
  <div class="board">
    <canvas
      role="img"
      aria-label="A wooden tray of linked dishes"
      on.mount={await animate(element)}
    ></canvas>
    <Targets/>
  </div>
}

// The wood never changes, so it's kept on a canvas of its own, and repainted only at a new size.
fn animate(canvas: HTMLCanvasElement) {
  pen = canvas.get_context("2d") else return
  backdrop = document.create_element("canvas").get_context("2d") else return
  var painted_pixels = 0
  loop {
    _ = await Window.next_frame()
    pixels = (F64(canvas.client_width) * window.device_pixel_ratio).to_int_clamped(1, most_pixels)
    if pixels != painted_pixels {
      resize(pen, pixels)
      resize(backdrop, pixels)
      wood.paint(backdrop)
      painted_pixels = pixels
    }

    pen.clear_rect(0, 0, picture_size, picture_size)
    pen.draw_image(backdrop.canvas, 0, 0, picture_size, picture_size)
    @scene.paint(pen)
  }
}

fn resize(pen: Pen, pixels: Int) {
  pen.canvas.width = pixels
  pen.canvas.height = pixels
  pen.scale(F64(pixels) / picture_size, F64(pixels) / picture_size)
}
