// The keyboard's shortcuts.
import widgets/shortcuts { Command }
import ./aim
import ./game
import ./rules/tools { Tool }

pub type Shortcut = take_up(Tool) | cancel | pause | drawing | help

pub const commands: List<Command<Shortcut>> = [
  Command { id: :take_up(:ball), label: "Take the ball", keys: "1" },
  Command { id: :take_up(:toy), label: "Take the squeaky toy", keys: "2" },
  Command { id: :take_up(:whistle), label: "Take the whistle", keys: "3" },
  Command { id: :cancel, label: "Call off a throw", keys: "escape" },
  Command { id: :pause, label: "Pause or resume", keys: "p" },
  Command { id: :drawing, label: "See the drawing", keys: "d" },
  Command { id: :help, label: "See this help", keys: "?" },
]

var listener = shortcuts.Listener()

pub fn press(event: KeyEvent) {
  if game.sheet is not none { return }
  shortcut = @listener.press(event, commands) else return
  if event.repeat { return }
  match shortcut {
    :take_up(tool) => aim.take_up(tool)
    :cancel => aim.cancel()
    :pause => game.toggle_pause()
    :drawing => game.open_sheet(:drawing)
    :help => game.open_sheet(:help)
  }
}
