import browser
import site
import ./tumbler { Tumbler }

const config = site.Config { wasm: ["site/src/tumbler"] }

fn animate(canvas: HTMLCanvasElement) {
  pen = canvas.get_context("2d") else return
  var machine = Tumbler(1)
  loop {
    _ = await Window.next_frame()
    machine.advance(1.0 / 60.0)
    pen.put_image_data(ImageData(machine.paint(1280, 800), 1280, 800), 0, 0)
  }
}

view Page() {
  <canvas
    width="1280"
    height="800"
    role="img"
    aria-label="A rough agate"
    on.mount={await animate(element)}
  ></canvas>
}
