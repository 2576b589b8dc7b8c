// The dialogs that open over the park.
import widgets/dialog { Dialog }
import ./drawing { Drawing, SaveButton }
import ./game
import ./help { Help }
import ./menu { Menu }
import ./results { PuzzleResults, Results }

pub view Sheets() {
  match game.sheet {
    none => {}
    some(:drawing) => <DrawingSoFar/>
    some(:menu) => <Menu/>
    some(:help) => <Help/>
    some(:results) => match game.session.occasion {
      :outing(outing, _) => <Results outing={outing}/>
      :puzzle(puzzle) => <PuzzleResults puzzle={puzzle}/>
    }
  }
}

view DrawingSoFar() {
  <Dialog class="gallery" aria-label="The drawing so far" on.close={game.close_sheet()}>
    <Drawing/>
    <footer>
      <SaveButton/>
      <button class="primary" autofocus on.click={game.close_sheet()}>"Back to the park"</button>
    </footer>
  </Dialog>
}
