// The drawing of an outing or a puzzle, and the button that saves it.
import browser
import icons { Icon }
import widgets/toasts
import ./game
import ./paint/brush { Brush }
import ./paint/poster { paint_poster }
import ./words

pub view Drawing() {
  <canvas
    id="drawing"
    width="2080"
    height="1440"
    role="img"
    aria-label="The curves that the dogs ran. {words.caption(game.session)}"
    on.mount={if Brush.on(element) is some(brush) { paint_poster(brush, game.session) }}
  ></canvas>
}

pub view SaveButton() {
  <button on.click={await save()}><Icon name={icons.download}/>"Save the drawing"</button>
}

fn save() {
  canvas = document.element("canvas#drawing")
  name = match game.session.occasion {
    :outing(_, seed) => "who-is-chasing-whom-{seed}.png"
    :puzzle(puzzle) => "who-is-chasing-whom-{puzzle.name.replace("_", "-")}.png"
  }

  if await canvas.blob("image/png") is some(picture) {
    Files.download(File([picture], name, type: "image/png"))
  } else {
    toasts.show("This browser wouldn't save the drawing.", kind: :error)
  }
}
