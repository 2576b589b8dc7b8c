// The canvases that show the park.
import browser
import ./game
import ./paint/brush { Brush, fit_to_screen }
import ./paint/scene { paint_scene }
import ./paint/scenery { paint_scenery }

pub view Stage() {
  <canvas id="scenery" aria-hidden="true" on.mount={await keep_scenery(element)}></canvas>
  <canvas id="park" role="img" aria-label="The park" on.mount={await keep_scene(element)}></canvas>
}

fn keep_scenery(canvas: HTMLCanvasElement) {
  loop {
    if fit_to_screen(canvas) and Brush.on(canvas) is some(brush) { paint_scenery(brush) }
    _ = await Window.next_frame()
  }
}

fn keep_scene(canvas: HTMLCanvasElement) {
  loop {
    _ = fit_to_screen(canvas)
    if Brush.on(canvas) is some(brush) { paint_scene(brush, game.session) }
    _ = await Window.next_frame()
  }
}
