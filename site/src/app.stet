import browser
import site
import vectors { vec2 }
import ./show/show { Input }
import ./tumbler { Tumbler }

const config = site.Config { wasm: ["site/src/tumbler"] }

fn animate(canvas: HTMLCanvasElement) {
  pen = canvas.get_context("2d") else return
  var machine = Tumbler(1)
  loop {
    _ = await Window.next_frame()
    machine.advance(Input {}, 1.0 / 60.0, vec2(1280.0, 800.0))
    pen.put_image_data(ImageData(machine.frame(vec2(1280.0, 800.0), 1.0).pixels, 1280, 800), 0, 0)
  }
}

view Page() {
  <canvas
    width="1280"
    height="800"
    role="img"
    aria-label="A rough agate"
    on.mount={await animate(element)}
  ></canvas>
}
