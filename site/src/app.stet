import ./game
import ./stage { Stage }
import ./toolbar { Coach, Toolbar }

view Page() {
  <main class="game light">
    <header class="bar">
      <h1>"Who Is Chasing Whom"</h1>
      <button class="ghost" on.click={game.toggle_pause()}>
        if game.is_paused { "Resume" } else { "Pause" }
      </button>
    </header>
    <div class="stage"><Stage/></div>
    <Coach/>
    <Toolbar/>
  </main>
}
