// The line of advice, and the three tools.
import browser
import ./aim
import ./game
import ./paint/brush { Brush }
import ./paint/props { paint_tool }
import ./rules/advice { advice_for }
import ./rules/tools { Tool }
import ./words

pub view Coach() {
  live sentence = if aim.leader is some(dog) {
    words.aiming(game.session.park.pack, dog, aim.tool)
  } else {
    aim.notice else advice_for(game.session).sentence()
  }

  <p class="coach" class.refused={aim.notice is not none} role="status">{@sentence}</p>
}

pub view Toolbar() {
  <div class="tools" role="group" aria-label="Tools">
    for tool in Tool.all {
      <button
        class="plain"
        aria-label={tool.title}
        aria-pressed={aim.tool == tool}
        on.click={aim.take_up(tool)}
      >
        <ToolPicture tool={tool}/>
        <b>{tool.title}</b>
        <small>{tool.hint}</small>
      </button>
    }
  </div>
}

pub view ToolPicture(tool: Tool) {
  <canvas
    width="96"
    height="96"
    aria-hidden="true"
    on.mount={if Brush.close_up(element, 28.0) is some(brush) { paint_tool(brush, tool) }}
  ></canvas>
}
