// A game of leading dogs back to their owners, in a park where every dog is chasing another.
import widgets/toasts
import ./bar { Bar }
import ./game
import ./keys
import ./roster { Roster }
import ./sheets { Sheets }
import ./stage { Stage }
import ./toolbar { Coach, Toolbar }

view Page() {
  <main class="game light" class.demo={game.is_demo} on.keydown={keys.press(event)}>
    <Bar/>
    <div class="stage">
      <Stage/>
      if game.is_paused and not game.is_demo { <p class="paused">"Paused"</p> }
    </div>
    if not game.is_demo {
      <Coach/>
      <Toolbar/>
      <Roster/>
    }
    <Sheets/>
    <toasts.ToastList/>
  </main>
}
