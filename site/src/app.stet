import ./game
import ./roster { Roster }
import ./stage { Stage }
import ./toolbar { Coach, Toolbar }

view Page() {
  <main class="game light">
    <header class="bar">
      <h1>"Who Is Chasing Whom"</h1>
      <p class="score">
        <span>"{game.session.reunions.size} of {game.session.outing.dog_count} home"</span>
        <b>"${game.session.total_tips()}"</b>
      </p>
      <button class="ghost" on.click={game.toggle_pause()}>
        if game.is_paused { "Resume" } else { "Pause" }
      </button>
    </header>
    <div class="stage"><Stage/></div>
    <Coach/>
    <Toolbar/>
    <Roster/>
  </main>
}
