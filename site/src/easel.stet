// Keeps the canvas the size of the window, and draws the Tumbler's frames on it.
import browser
import vectors { vec2 }
import ./budget { Budget }
import ./draw/arrow
import ./draw/barrel
import ./draw/flags
import ./draw/grains
import ./draw/rock { RockLayer }
import ./draw/shapes { Pen }
import ./draw/specks
import ./draw/workbench
import ./render/camera { Point }
import ./show/area { Area }
import ./tumbler { Frame, Tumbler }

pub type Easel {
  canvas: HTMLCanvasElement,
  pen: Pen,
  layer: RockLayer,
  allowance: Budget = Budget(),

  // This is the canvas's size in CSS pixels, which the pen draws in.
  pub readonly screen: Point = vec2(1.0, 1.0),
}

pub fn Easel.for_canvas(canvas: HTMLCanvasElement) -> Easel? {
  Easel { canvas, pen: try canvas.get_context("2d", alpha: false), layer: RockLayer(1, 1) }
}

// Returns whether the canvas needed a new size, which wipes it.
pub fn Easel.fit_to_window(edit self) -> Bool {
  @screen = vec2(F64(max(@canvas.client_width, 1)), F64(max(@canvas.client_height, 1)))
  density = pixel_density()
  (width, height) = ((@screen.x * density).to_int_clamped(), (@screen.y * density).to_int_clamped())
  is_new_size = @canvas.width != width or @canvas.height != height
  if is_new_size {
    @canvas.width = width
    @canvas.height = height
  }

  @pen.set_transform(density, 0, 0, density, 0, 0)
  is_new_size
}

pub fn Easel.paint(edit self, edit machine: Tumbler) {
  began = Clock.monotonic()
  frame = machine.frame(@screen, @allowance.sharpness(@screen, pixel_density()), covers())
  draw(@pen, frame, edit @layer, @screen)
  @allowance.record(Clock.monotonic() - began)
}

// Where the page lies over the canvas, which fills the window.
fn covers() -> List<Area> {
  document.query_selector_all(".advice span, .toast, .tally, .dashboard button").map(element => {
    box = element.get_bounding_client_rect()
    Area { left: box.left, top: box.top, right: box.right, bottom: box.bottom }
  })
}

fn pixel_density() -> F64 { min(window.device_pixel_ratio, 2.0) }

fn draw(pen: Pen, frame: Frame, edit layer: RockLayer, screen: Point) {
  marks = frame.marks
  if marks.lid_openness < 1.0 { barrel.draw(pen, screen, marks.seconds) }
  if marks.lid_openness > 0.0 { workbench.draw(pen, screen, marks.lid_openness) }
  layer.draw(pen, frame, screen)
  for speck in marks.specks { specks.draw(pen, speck) }
  for flag in marks.flags { flags.draw(pen, flag) }
  for grain in marks.grains { grains.draw(pen, grain, marks.seconds) }
  if marks.arrow is some(hint) { arrow.draw(pen, hint) }
  for name in marks.names { grains.draw_name(pen, name) }
}
