// The first screen, which says how to play and offers the outings and the puzzles.
import widgets/dialog
import ./game
import ./records
import ./results { Stars }
import ./roster { Portrait }
import ./rules/dogs { Dog }
import ./rules/outings { Outing }
import ./rules/puzzles { Puzzle }
import ./rules/tips { stars_for_tips }
import ./toolbar { ToolPicture }

pub view Menu() {
  var side: dialog.Side = if Window.matches_media("(max-width: 600px)") { :bottom } else { :right }

  <dialog.Sheet
    side={@side}
    class="menu"
    aria-label="Choose an outing or a puzzle"
    on.close={game.close_sheet()}
  >
    <div class="welcome">
      <div class="parade" aria-hidden="true">
        for dog in [Dog.noodle, Dog.waffles, Dog.biscuit] {
          <Portrait dog={dog}/>
          <b style.color={dog.color}>"→"</b>
        }
        <ToolPicture tool={:ball}/>
      </div>
      <h2>"Every dog is chasing another"</h2>
      <p>
        "An owner comes to a gate and calls, but their dog doesn't want to go home. So throw the ball there for "
        <b>"a dog that it's following"</b>
        ", and the whole train swings in behind."
      </p>
      <p>"Owners tip for long trains, short waits and clean coats. Loops end in the mud."</p>
      for outing in Outing.all { <OutingButton outing={outing}/> }
      <h3>"Puzzles" <small>"Set parks, a ration of tools, and a par"</small></h3>
      <div class="puzzles">
        for puzzle in Puzzle.all { <PuzzleButton puzzle={puzzle}/> }
      </div>
      if not game.is_demo {
        <button class="ghost" on.click={game.close_sheet()}>
          if game.session.is_over() { "Back to the results" } else { "Back to the park" }
        </button>
      }
    </div>
  </dialog.Sheet>
}

view OutingButton(outing: Outing) {
  <button
    class="outing"
    class.primary={outing == :morning}
    aria-label="Play {outing.title}"
    on.click={game.start(outing)}
  >
    <span>
      <b>{outing.title}</b>
      <small>
        "{outing.dog_count} dogs, {outing.owners_at_once.with_noun("owner", "owners")} at a time"
      </small>
    </span>
    if records.best_tips_for(outing) is some(total) {
      <span class="best">
        <Stars count={stars_for_tips(total, outing.dog_count)}/><small>"Best ${total}"</small>
      </span>
    } else {
      <span class="best">"Play"</span>
    }
  </button>
}

view PuzzleButton(puzzle: Puzzle) {
  <button class="puzzle" aria-label="Play {puzzle.title}" on.click={game.start_puzzle(puzzle)}>
    <b>{puzzle.title}</b>
    <small>
      "Par {puzzle.layout().par} "
      if records.best_stars_for(puzzle) is some(count) { <Stars count={count}/> }
    </small>
  </button>
}
