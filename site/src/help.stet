import widgets/dialog { Dialog }
import widgets/shortcuts
import ./game
import ./keys
import ./toolbar { ToolPicture }

pub view Help() {
  <Dialog class="help" aria-label="How to play" on.close={game.close_sheet()}>
    <h2 tabindex="-1" autofocus>"How to play"</h2>
    <div class="topics">
      <div>
        <h3>"The chase"</h3>
        <p>
          "Each dog runs at one target, and its arrow shows which. When that target leaves, the dog picks the highest favorite that it can see, and bushes block the view. If it sees none, it runs to its owner, or else chases its tail."
        </p>
        <p>
          "Point at a dog, or focus its row, to see its next pick. That one is framed, and any higher favorite that a bush hides is crossed out."
        </p>
        <p>"A loop winds in until it's a muddy heap. Running shakes the mud off, slowly."</p>
      </div>
      <div>
        <h3>"Your tools"</h3>
        <p class="tool">
          <ToolPicture tool={:ball}/>
          "Drag from a dog to any spot. It runs there, and stays for a chew."
        </p>
        <p class="tool">
          <ToolPicture tool={:toy}/>"Drag from a dog to another, and it chases that one instead."
        </p>
        <p class="tool">
          <ToolPicture tool={:whistle}/>"Pick a dog, and it follows you for ten seconds."
        </p>
        <p>
          "Time slows while you aim. Two clicks do as well as a drag, in the park or in the lists."
        </p>
        <p>
          "“Take back” undoes your last move, and the dogs stay where they are. In a puzzle it gives the use back, but a move is final once the park has run since it."
        </p>
      </div>
      <div>
        <h3>"Going home"</h3>
        <p>
          "An owner takes their own dog once it's in their half circle. A wanted dog ignores a new throw or whistle, so lure a dog that it's following."
        </p>
        <p>
          "In an outing they tip $1, and $1 more for each dog ahead of theirs in your train. A clean coat adds up to $5. A wait of under 12 seconds adds $5, under 24 adds $3, and under 36 adds $1."
        </p>
      </div>
      <div>
        <h3>"Puzzles"</h3>
        <p>
          "A puzzle opens paused, and has no tips. Its owners come in the order that's listed, and each move spends one use of a tool. Bring every dog home within par for three stars, or in one move more for two."
        </p>
        <p>"Once every tool is spent, it ends unsolved after 30 seconds with no dog going home."</p>
      </div>
      <div>
        <h3>"Keys"</h3>
        <shortcuts.Sheet commands={keys.commands}/>
      </div>
    </div>
    <footer>
      <button class="primary" on.click={game.close_sheet()}>"Back to the park"</button>
    </footer>
  </Dialog>
}
