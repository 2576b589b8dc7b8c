// The keyboard's shortcuts.
import widgets/shortcuts { Command }
import ./aim
import ./game
import ./rules/grounds { Point, point }
import ./rules/tools { Tool }
import ./stage { park_camera }

pub type Shortcut =
  | take_up(Tool)
  | steer(Point)
  | throw
  | cancel
  | take_back
  | pause
  | drawing
  | help

pub const commands: List<Command<Shortcut>> = [
  Command { id: :take_up(:ball), label: "Take the ball", keys: "1" },
  Command { id: :take_up(:toy), label: "Take the squeaky toy", keys: "2" },
  Command { id: :take_up(:whistle), label: "Take the whistle", keys: "3" },
  Command { id: :throw, label: "Throw the ball, aimed by the arrow keys", keys: "t" },
  Command { id: :cancel, label: "Call off a throw", keys: "escape" },
  Command { id: :take_back, label: "Take back your last move", keys: "u" },
  Command { id: :pause, label: "Pause or resume", keys: "p" },
  Command { id: :drawing, label: "See the drawing", keys: "d" },
  Command { id: :help, label: "See this help", keys: "?" },
]

// These keys go on scrolling the page, unless there's a ball to aim.
const steering: List<Command<Shortcut>> = [
  Command { id: :steer(point(-1.0, 0.0)), label: "Aim the ball left", keys: "left" },
  Command { id: :steer(point(1.0, 0.0)), label: "Aim the ball right", keys: "right" },
  Command { id: :steer(point(0.0, -1.0)), label: "Aim the ball up", keys: "up" },
  Command { id: :steer(point(0.0, 1.0)), label: "Aim the ball down", keys: "down" },
]

var listener = shortcuts.Listener()

pub fn press(event: KeyEvent) {
  if game.sheet is not none { return }
  usable = if aim.is_aiming_ball { commands + steering } else { commands }
  shortcut = @listener.press(event, usable) else return
  if event.repeat and shortcut is not :steer(_) { return }
  match shortcut {
    :take_up(tool) => aim.take_up(tool)
    :steer(way) => aim.steer(park_camera().turn(way))
    :throw => aim.throw_to_mark()
    :cancel => aim.cancel()
    :take_back => aim.take_back()
    :pause => game.toggle_pause()
    :drawing => game.open_sheet(:drawing)
    :help => game.open_sheet(:help)
  }
}
