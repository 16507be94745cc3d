// Prints a halftone screen on a canvas.
import browser
import ../scene/camera
import ../scene/halftone { Screen }
import ../scene/sheet
import ./inks

// The pixels are kept from frame to frame, since they're three megabytes.
pub type Plate { pixels: ImageData, canvas: OffscreenCanvas }

pub fn Plate.new() -> Plate {
  Plate {
    pixels: ImageData(sheet.width, sheet.height),
    canvas: OffscreenCanvas(sheet.width, sheet.height),
  }
}

pub fn Plate.on_restored(self, tell: later nonblocking fn()) {
  @canvas.on_contextrestored(_ => tell())
}

pub fn Plate.print(self, pen: CanvasRenderingContext2D, screen: Screen) {
  @pixels.data.update((edit bytes) => sheet.print(edit bytes, screen))
  plate_pen = @canvas.get_context("2d") else panic("a new canvas has a 2D context")
  plate_pen.put_image_data(@pixels, 0, 0)
  pen.fill_style = inks.paper
  pen.fill_rect(0, 0, camera.width, camera.height)
  pen.draw_image(@canvas, -sheet.margin, -sheet.margin)
}
