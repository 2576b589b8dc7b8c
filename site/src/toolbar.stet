// The line with a dog's next pick, the line of advice or a puzzle's hint, the three tools and
// "Take back".
import browser
import icons { Icon }
import ./aim
import ./game
import ./paint/brush { Brush }
import ./paint/props { paint_tool }
import ./rules/advice { advice_for }
import ./rules/tools { Tool }
import ./words

pub live sentence = if aim.notice is some(notice) {
  notice
} else if aim.leader is some(dog) {
  words.aiming(game.session.park.pack, dog, aim.tool, aim.followers)
} else if game.session.puzzle() is some(puzzle) {
  words.hint(game.session, puzzle)
} else {
  words.advice(advice_for(game.session))
}

pub view NextPickLine() {
  <div class="next-pick">
    <p id="next-pick">
      if aim.spotlit is some(dog) {
        {words.next_pick(game.session, dog)}
      } else {
        <i>"Point at a dog to see its next pick."</i>
      }
    </p>
  </div>
}

pub view Coach() {
  <p class="coach" class.refused={aim.notice is not none} role="status">{@sentence}</p>
}

pub view Toolbar() {
  <div class="tools" role="group" aria-label="Tools">
    for tool in Tool.all {
      uses_left = game.session.uses_left(tool)
      <button
        class="plain"
        class.spent={uses_left == 0}
        aria-label={tool.title}
        aria-describedby={if uses_left is none { none } else { "left-{tool.name}" }}
        aria-pressed={aim.tool == tool}
        on.click={aim.take_up(tool)}
      >
        <ToolPicture tool={tool}/>
        <b>{tool.title}</b>
        <small>{tool.hint}</small>
        if uses_left is some(count) {
          <span class="left" id="left-{tool.name}">"{count} left"</span>
        }
      </button>
    }
    <button class="plain take-back" on.click={aim.take_back()}>
      <span><Icon name={icons.undo_2}/></span><b>"Take back"</b>
    </button>
  </div>
}

pub view ToolPicture(tool: Tool) {
  <canvas
    width="96"
    height="96"
    aria-hidden="true"
    on.mount={if Brush.close_up(element, 28.0) is some(brush) { paint_tool(brush, tool) }}
  ></canvas>
}
