// The dialogs that open over the park.
import widgets/dialog { Dialog }
import ./drawing { Drawing, SaveButton }
import ./game

pub view Sheets() {
  match game.sheet {
    none => {}
    some(:drawing) => <DrawingSoFar/>
  }
}

view DrawingSoFar() {
  <Dialog class="gallery" aria-label="The drawing so far" on.close={game.close_sheet()}>
    <Drawing/>
    <footer>
      <SaveButton/>
      <button class="primary" autofocus on.click={game.close_sheet()}>"Back to the park"</button>
    </footer>
  </Dialog>
}
