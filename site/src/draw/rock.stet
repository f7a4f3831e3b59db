// Lays a frame's painted rock over the sky. Pixels can't be blended or stretched as they're put on
// a canvas, so they go by way of one that's off the screen.
import browser
import ../render/camera { Point }
import ../tumbler { Frame }
import ./shapes { Pen }

pub type RockLayer { canvas: OffscreenCanvas, image: ImageData }

pub fn RockLayer.new(width: Int, height: Int) -> RockLayer {
  RockLayer { canvas: OffscreenCanvas(width, height), image: ImageData(width, height) }
}

pub fn RockLayer.draw(edit self, pen: Pen, frame: Frame, screen: Point) {
  if @image.width != frame.width or @image.height != frame.height {
    self = RockLayer(frame.width, frame.height)
  }

  own_pen = @canvas.get_context("2d") else return
  @image.data.update((edit bytes) => bytes.copy_from(frame.pixels))
  own_pen.put_image_data(@image, 0, 0)
  pen.draw_image(@canvas, 0, 0, screen.x, screen.y)
}
