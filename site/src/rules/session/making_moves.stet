// Making a move, within a puzzle's ration.
part of session

// A move that stands: its tool, and the park's time when it was made.
pub data Use { tool: Tool, at: F64 }

// A puzzle's reasons to refuse a tool. A dog's own reasons are the pack's Refusal.
pub type ToolRefusal = not_in_ration(Tool) | none_left(Tool) | being_shown

// It's none in an outing, which has no ration.
pub fn Session.uses_left(self, tool: Tool) -> Int? {
  puzzle = try @puzzle()
  puzzle.layout().ration.allows(tool) - @moves.count(it => it.tool == tool)
}

// Why the player can't use the tool on any dog.
pub fn Session.tool_refusal(self, tool: Tool) -> ToolRefusal? {
  // A tool is called spent, which trying again would mend, exactly when the player has used it up.
  claim (result == ToolRefusal.none_left(tool))
    == (not @is_shown and @uses_left(tool) == 0 and @moves.count(it => it.tool == tool) > 0)

  if @is_shown { return :being_shown }
  if @puzzle()?.layout().ration.allows(tool) == 0 { return :not_in_ration(tool) }
  if @uses_left(tool) == 0 { :none_left(tool) } else { none }
}

// Whether the moves are the `earlier` ones, and then one that's made now with this lure.
spec fn Session.has_one_more_move(self, earlier: [Use], lure: Lure) -> Bool {
  identical(@moves, earlier + [Use { tool: lure.tool(), at: @park.seconds }])
}

pub fn Session.make_move(edit self, dog: Dog, lure: Lure) {
  // A move is made if there's a use left and the dog will take it, and then spends that one use.
  claim succeeds
    == (not @is_shown
      and (old self).uses_left(lure.tool()) != 0
      and (old @park.pack).refusal(dog, lure.target()) is none)
  claim if fails { identical(self, old self) } else { @has_one_more_move(old @moves, lure) }
  claim if succeeds { @park.pack.targets.get(dog) == lure.target() }
  claim if succeeds and lure is :ball(_) { is_left_by_throw(@park.pack, old @park, dog) }

  // It's now the last move, and what's remembered of it is what it really changed.
  claim if succeeds {
    @last_move is :made(move) and move.dog == dog and move.led_from(old @park, @park)
  }

  claim @park.pack.targets.keys() == (old @park.pack.targets).keys()

  if @tool_refusal(lure.tool()) is some(reason) { fail reason }
  @spend(dog, lure)
}

// Every move goes through here, whether it's the player's or a solution's.
pub fn Session.spend(edit self, dog: Dog, lure: Lure) {
  proved require @uses_left(lure.tool()) != 0
  claim use_lure.calls.size <= 1
  claim if succeeds { @last_move is :made(move) and move.is_latest_in(@park.pack) }

  claim if fails { identical(self, old self) } else { @has_one_more_move(old @moves, lure) }

  move = Move.about_to_be_made(@park, dog, lure) else fail Refusal.gone_home
  use_lure(edit @park, dog, lure)
  @moves.push(Use { tool: lure.tool(), at: @park.seconds })
  @last_move = :made(move)
}

fn Session.show_move_if_due(edit self) {
  cue = @puzzle()?.layout().solution.get(@moves.size) else return
  if @park.seconds < cue.at { return }
  if @uses_left(cue.lure.tool()) == 0 { panic("a solution keeps to the ration") }
  @spend(cue.dog, cue.lure) catch _ { panic("no move of a solution is refused") }
}
