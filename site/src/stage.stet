// The canvases that show the park.
import browser
import ./paint/brush { Brush, fit_to_screen }
import ./paint/scenery { paint_scenery }

pub view Stage() {
  <canvas id="scenery" aria-hidden="true" on.mount={await keep_scenery(element)}></canvas>
}

fn keep_scenery(canvas: HTMLCanvasElement) {
  loop {
    if fit_to_screen(canvas) and Brush.on(canvas) is some(brush) { paint_scenery(brush) }
    _ = await Window.next_frame()
  }
}
