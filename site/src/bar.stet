// The title, the score and the buttons along the top.
import icons { Icon }
import ./game
import ./rules/puzzles { Puzzle }
import ./sound

pub view Bar() {
  <header class="bar">
    <h1 class.spare={not game.is_demo}>"Who Is Chasing Whom"</h1>
    if not game.is_demo {
      <p class="score">
        <span>"{game.session.reunions.size} of {game.session.occasion.dogs().size} home"</span>
        if game.session.puzzle() is none { <b>"${game.session.total_tips()}"</b> }
      </p>
      <BarButton
        label={if game.is_paused { "Resume" } else { "Pause" }}
        icon={if game.is_paused { icons.play } else { icons.pause }}
        on.press={game.toggle_pause()}
      />
      <BarButton
        label={if sound.is_muted { "Unmute" } else { "Mute" }}
        icon={if sound.is_muted { icons.volume_x } else { icons.volume_2 }}
        on.press={sound.toggle_mute()}
      />
      <BarButton label="Drawing" icon={icons.spline} on.press={game.open_sheet(:drawing)}/>
      <BarButton label="Help" icon={icons.circle_question_mark} on.press={game.open_sheet(:help)}/>
      <BarButton label="Outings" icon={icons.paw_print} on.press={game.open_sheet(:menu)}/>
    }
  </header>
}

pub view PuzzleBar(puzzle: Puzzle) {
  <section class="puzzle-bar" aria-label="Puzzle">
    <p>
      <b>{puzzle.title}</b>
      <small>
        "{game.session.moves.size.with_noun("move", "moves")}, par {puzzle.layout().par}"
      </small>
    </p>
    <button class="small" on.click={game.replay()}>"Try again"</button>
    <button class="small" on.click={game.show_solution(puzzle)}>"Show me"</button>
  </section>
}

view BarButton(label: Str, icon: icons.Drawing, on.press) {
  <button class="ghost" aria-label={label} on.click={on.press()}>
    <Icon name={icon}/><span>{label}</span>
  </button>
}
