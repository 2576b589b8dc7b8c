import icons { Icon }
import widgets/toasts
import ./game
import ./roster { Roster }
import ./sheets { Sheets }
import ./stage { Stage }
import ./toolbar { Coach, Toolbar }

view Page() {
  <main class="game light" class.demo={game.is_demo}>
    <header class="bar">
      <h1>"Who Is Chasing Whom"</h1>
      <p class="score">
        <span>"{game.session.reunions.size} of {game.session.outing.dog_count} home"</span>
        <b>"${game.session.total_tips()}"</b>
      </p>
      <button class="ghost" on.click={game.toggle_pause()}>
        if game.is_paused { "Resume" } else { "Pause" }
      </button>
      <button class="ghost" on.click={game.open_sheet(:drawing)}>
        <Icon name={icons.spline}/>"Drawing"
      </button>
      <button class="ghost" on.click={game.open_sheet(:menu)}>
        <Icon name={icons.paw_print}/>"Outings"
      </button>
    </header>
    <div class="stage"><Stage/></div>
    if not game.is_demo {
      <Coach/>
      <Toolbar/>
      <Roster/>
    }
    <Sheets/>
    <toasts.ToastList/>
  </main>
}
