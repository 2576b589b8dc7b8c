// The end of a game: its drawing, its stars, and in an outing what each owner paid.
import fields
import extra/data_table
import widgets/dialog { AlertDialog }
import ./drawing { Drawing, SaveButton }
import ./game
import ./rules/outings { Outing }
import ./rules/puzzles { Puzzle }
import ./rules/tips { Reunion, star_totals, stars_for_tips }
import ./words

data Receipt { dog: Text, dogs_ahead: Int, waited: Int, coat: Text, tip: Int }
Receipt is fields.Fields

fn receipt_for(reunion: Reunion) -> Receipt {
  Receipt {
    dog: reunion.dog.title,
    dogs_ahead: reunion.dogs_ahead,
    waited: reunion.waited,
    coat: reunion.coat.name,
    tip: reunion.tip(),
  }
}

pub view Results(outing: Outing) {
  live total = game.session.total_tips()

  <AlertDialog class="results" aria-label="Everyone is home" on.close={game.close_sheet()}>
    <div class="spread">
      <Drawing/>
      <div>
        <h2 tabindex="-1" autofocus>
          "Everyone is home " <Stars count={stars_for_tips(@total, outing.dog_count)}/>
        </h2>
        <p class="verdict">
          "You made ${@total} in tips."
          if star_totals(outing.dog_count).first_where(needed => needed > @total) is some(next) {
            " The next star is at ${next}."
          }
        </p>
        <Receipts/>
      </div>
    </div>
    <footer>
      <SaveButton/>
      <button on.click={game.replay()}>"Same park again"</button>
      <button class="primary" on.click={game.close_sheet()}>"Another outing"</button>
    </footer>
  </AlertDialog>
}

pub view PuzzleResults(puzzle: Puzzle) {
  live heading = "{puzzle.title} is {if game.session.is_stuck() { "unsolved" } else { "solved" }}"

  <AlertDialog class="results" aria-label={@heading} on.close={game.close_sheet()}>
    <div class="spread brief">
      <Drawing/>
      <div>
        <h2 tabindex="-1" autofocus>
          "{@heading} "
          if game.session.puzzle_stars() is some(count) { <Stars count={count}/> }
        </h2>
        <p class="verdict">{words.puzzle_verdict(game.session, puzzle)}</p>
      </div>
    </div>
    <footer>
      <SaveButton/>
      <button on.click={game.replay()}>"Try again"</button>
      <button on.click={game.show_solution(puzzle)}>"Show me"</button>
      <button class="primary" on.click={game.close_sheet()}>"Another puzzle"</button>
    </footer>
  </AlertDialog>
}

view Receipts() {
  live columns = [
    data_table.column("dog", "Dog", sortable: false, width: 64),
    data_table.column("dogs_ahead", "Ahead", sortable: false, width: 66, numeric: true),
    data_table.column("waited", "Wait", sortable: false, width: 54, numeric: true),
    data_table.column("coat", "Coat", sortable: false, width: 72),
    data_table.column("tip", "Tip", sortable: false, width: 48, numeric: true),
  ]
  live table = data_table.table(
    game.session.reunions.map(receipt_for),
    row => row.dog,
    @columns,
    is_paged: false,
  )

  <data_table.Table table={@table} label="Tips" cards={false} class="receipts">
    view cell(row, field) {
      match field {
        "waited" => "{row.waited} s"
        "tip" => "${row.tip}"
        else => "{@table.cell_text(row, field)}"
      }
    }
  </data_table.Table>
}

pub view Stars(count: Int) {
  <span class="stars" role="img" aria-label="{count} of 3 stars">
    "{"★".repeat(count)}{"☆".repeat(3 - count)}"
  </span>
}
