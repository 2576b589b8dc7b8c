// A game of leading dogs back to their owners, in a park where every dog is chasing another.
import icons { Icon }
import widgets/toasts
import ./bar { Bar, PuzzleBar }
import ./clicks
import ./game
import ./keys
import ./paint/arrow { paint_arrowhead, paint_shaft }
import ./paint/scene { paint_scene }
import ./roster { Roster }
import ./rules/forecasts { next_pick, pack_after_throw }
import ./rules/moves { undo }
import ./rules/pack { Pack }
import ./rules/session { Session }
import ./rules/tools { use_lure }
import ./sheets { Sheets }
import ./sound { BrowserSpeaker, Speaker }
import ./stage { Stage }
import ./toolbar { Coach, NextPickLine, Toolbar }

with Speaker = BrowserSpeaker {}

// No handler or task goes round the functions whose claims hold the rules. The two forecasts only
// try things on a copy, and can't change the session.
claim never uses Session.advance except [Session.play]
claim never uses Session.spend except [Session.make_move, Session.play]
claim never uses use_lure except [Session.spend, pack_after_throw]
claim never uses Pack.redirect except [use_lure]
claim never uses undo except [Session.take_back]
claim never uses Pack.put_back except [undo]
claim never uses Pack.withdraw except [Session.new, Session.of_puzzle, Session.advance, use_lure]
claim never uses Pack.admit_owner except [Session.of_puzzle, Session.advance, next_pick]
claim never uses Pack.hand_over except [Session.advance, next_pick]
claim never uses paint_shaft except [paint_scene]
claim never uses paint_arrowhead except [paint_scene]
claim never uses Speaker.play except [sound.play]

view Page() {
  <main
    class="game light"
    class.demo={game.is_demo}
    class.puzzling={game.session.puzzle() is not none}
    on.keydown={keys.press(event)}
    on.mount={clicks.follow_presses()}
    on.pointerdown={clicks.note_press(event)}
    on.pointerup={clicks.note_release(event)}
  >
    <Bar/>
    if game.session.puzzle() is some(puzzle) { <PuzzleBar puzzle={puzzle}/> }
    <div class="stage">
      <Stage/>
      if game.is_paused and not game.is_demo {
        <button class="plain paused" aria-label="Paused. Resume" on.click={game.toggle_pause()}>
          <small>"Paused"</small><b><Icon name={icons.play}/>"Resume"</b>
        </button>
      }
    </div>
    if not game.is_demo {
      <NextPickLine/>
      <Coach/>
      <Toolbar/>
      <Roster/>
    }
    <Sheets/>
    <toasts.ToastList/>
  </main>
}
